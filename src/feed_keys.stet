// An admin issues and revokes the keys that the shore office's feed signs in with. They belong to
// the feed, so forecasts keep coming after that admin has left.
import error
import json { Json }
import server/account { Password }
import server/api_keys_sql { Key }
import server/auth
import server/http { Request, Response }
import server/idempotency_sql
import server/members
import server/verbs { Verbs }
import ./access { Admin, accounts }
import ./names { Label }

const feed_id: Str = "shore-feed"

pub fn add_routes(edit router: http.Router<Text>) {
  router.with(members.slow, group => group.write("POST /feed-keys", add_key))
  router.read_with_access("GET /feed-keys", list_keys)
  router.write("DELETE /feed-keys/:id", revoke_key)
}

// A key outlasts the session that makes it, so a stolen session isn't enough.
data NewKey is Json { label: Label, password: Password }

fn add_key(admin: Admin, request: Request, new: NewKey) -> Response {
  caller = http.caller_of_staff(admin)
  members.confirm_caller(request, caller, new.password, accounts)
  options = api_keys_sql.Options { sessions: accounts.sessions() }
  idempotency_sql.write(request, caller, tx => {
    token = auth.new_prefixed_token("feed_")
    rights = api_keys_sql.device_key_rights(feed_id)
    key = api_keys_sql.add(edit tx, caller, new.label, token, options, rights)
    http.json(201, json.encode(key)).with_token("key", token)
  })
}

data FeedKeys is Json { items: List<Key> }

fn list_keys(_: Admin) -> FeedKeys { FeedKeys { items: api_keys_sql.list_device_keys(feed_id) } }

fn revoke_key(admin: Admin, request: Request, id: Str) -> Response {
  is_listed = api_keys_sql.list_device_keys(feed_id).any(key => key.id == id)
  idempotency_sql.write(request, http.caller_of_staff(admin), tx => {
    // The library takes an unknown id quietly, and an admin who mistyped one would think it
    // revoked. It's refused in here, which a repeat skips, since by then its key is gone.
    if not is_listed { fail error.not_found() }
    api_keys_sql.revoke_device_keys(edit tx, feed_id, id)
    http.empty(204)
  })
}
