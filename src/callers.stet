// Who is calling, and how their token is checked or replaced. That reads the accounts before there
// is a caller to ask for, so this is a part of access.stet, where the tables are.
part of access

import error
import json { Json }
import keys
import sql { Row }
import server/auth
import server/db { Tx }
import server/http { SignedIn }
import server/verbs

// ## Signing in

// In order of rank, since the library knows a role by its number.
pub type Role = astronomer | operator | director
pub Role is Json
pub Role is Row

// An account, and the hash of the token that was sent for it. That's none for ADMIN_TOKEN.
pub type Bearer { account: Int, token_hash: [u8; 32]? }

// The first migration adds this account, which is a director's.
const admin = Bearer { account: 1, token_hash: none }

data TokenOwner is Row { id: Int, role: Role }

// The admin's token is a setting. Every other is stored, as its hash.
pub fn sign_in(request: http.SignInRequest, admin_token: keys.Key) -> auth.SignIn<Bearer> {
  proof = auth.verify_key("ADMIN_TOKEN", request.bearer(), admin_token) catch e {
    return auth.key_unavailable(e)
  }

  if proof is not none {
    return auth.by_proof_lookup_with_id(proof, _ => :found(admin, Int(Role.director)), account_id)
  }

  auth.by_hash_with_id(request.bearer(), find_bearer, account_id)
}

fn find_bearer(take hash: [u8; 32]) -> auth.LookupResult<Bearer> {
  owner = Accounts.whole().find_by_token<TokenOwner>("token_hash", hash) else return :unknown
  :found(Bearer { account: owner.id, token_hash: hash }, Int(owner.role))
}

fn account_id(bearer: Bearer) -> Text { "{bearer.account}" }

// ## The callers that handlers take

fn token_replaced() -> error.Error { error.new(401, "That token has been replaced.") }

// Someone whose token still works in the handler's own transaction. `sign_in` runs before the body
// has arrived, and a token can be ended in between.
pub check User { pub readonly account: Int, token_hash: [u8; 32]?, is_staff: Bool }

pub fn User.check_token(self, edit tx: Tx) {
  if @token_hash is some(hash)
      and tx.one<Int>("select id from {Accounts.rows()} where token_hash = {hash}") is none {
    fail token_replaced()
  }
}

fn current_user(by: SignedIn<Bearer>, edit tx: Tx) -> User {
  Bearer { account, token_hash } = by.id
  user = User { account, token_hash, is_staff: by.role >= Int(Role.operator) }
  user.check_token(edit tx)
  user
}

pub User is verbs.Caller<Bearer> {
  checks = ["current token"]
  fn admit(take by: SignedIn<Bearer>, _: (), edit tx: Tx) -> User { current_user(by, edit tx) }
}

// An operator or a director.
pub check Staff { pub readonly user: User }

pub Staff is verbs.Caller<Bearer> {
  checks = ["current token"]
  role = Int(Role.operator)
  fn admit(take by: SignedIn<Bearer>, _: (), edit tx: Tx) -> Staff {
    Staff { user: current_user(by, edit tx) }
  }
}

pub check Director { pub readonly user: User }

pub Director is verbs.Caller<Bearer> {
  checks = ["current token"]
  role = Int(Role.director)
  fn admit(take by: SignedIn<Bearer>, _: (), edit tx: Tx) -> Director {
    Director { user: current_user(by, edit tx) }
  }
}

pub fn Director.staff(self) -> Staff { Staff { user: @user } }

// ## Replacing a token

// A director who is replacing a token. The account that's being shut out can tie up every
// connection that transactions may use, so this one uses no transaction. The pool keeps two
// connections for single statements.
pub check Issuer { bearer: Bearer }

pub Issuer is verbs.Caller<Bearer> {
  checks = ["current token"]  // by `set_token`, which is all that an Issuer can do
  role = Int(Role.director)
  fn admit(take by: SignedIn<Bearer>, _: (), edit _tx: verbs.NoDatabase) -> Issuer {
    Issuer { bearer: by.id }
  }
}

// The database's `issue_token` checks the issuer's own token under a lock, so a director who is
// being shut out can't issue themselves another. As an update with a subquery, the library would
// run that in a transaction.
pub fn Issuer.set_token(self, account: Int, hash: [u8; 32]) {
  own = @bearer.token_hash
  if db.execute("select 1 where issue_token({own}, {account}, {hash})") > 0 { return }
  if own is some(sent) and find_bearer(sent) is :unknown { fail token_replaced() }
  fail error.not_found()
}
