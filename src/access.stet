// Who is calling, and which rows they may reach. A statement takes each table from one of these
// functions, so a handler can't forget whose rows it may change.

import error
import json { Json }
import keys
import sql { Row }
import system
import server/auth
import server/db { Tx }
import server/http { SignedIn, Staff }
import server/rate
import server/tables
import server/verbs

// ## Callers

// In order of rank, since the library knows a role by its number. Viewers need no account.
pub type Role = creator | moderator | admin
pub Role is Json
pub Role is Row

pub type Admin = Staff<Text>

// A moderator, or the admin.
pub type Moderator = verbs.HasRole<Text, 1>
expect Int(Role.moderator) == 1

// These count requests, whatever their size or outcome. Past `max_keys`, accounts would share their
// counts. It needs no limit, since only the admin adds accounts.
const clips_per_account = rate.Rate { name: "clips", n: 2000, per: 1h, max_keys: system.no_limit }

const withdrawals_per_account = rate.Rate {
  name: "withdrawals",
  n: 2000,
  per: 1h,
  max_keys: system.no_limit,
}

// Anyone with an account may publish and withdraw, whatever its role. Each has its own caller, with
// its own count, so that publishing never holds up a withdrawal.
pub check Publisher { pub readonly account: auth.Owner }

pub Publisher is verbs.Caller<Text> {
  checks = []
  fn enter(by: SignedIn<Text>, _: http.Request) { rate.enforce(clips_per_account, by.id) }

  fn admit(take by: SignedIn<Text>, _: (), edit _: verbs.NoDatabase) -> Publisher {
    Publisher { account: by.owner() }
  }
}

pub check Withdrawer { pub readonly account: auth.Owner }

pub Withdrawer is verbs.Caller<Text> {
  checks = []
  fn enter(by: SignedIn<Text>, _: http.Request) { rate.enforce(withdrawals_per_account, by.id) }

  fn admit(take by: SignedIn<Text>, _: (), edit _: verbs.NoDatabase) -> Withdrawer {
    Withdrawer { account: by.owner() }
  }
}

// A moderator, the admin, or the creator who made the withdrawal in the path.
pub check WithdrawalReader { pub readonly withdrawal_id: Int }

pub data OfWithdrawal { id: Int }

pub WithdrawalReader is verbs.Caller<Text> {
  checks = ["moderator or the withdrawal's creator"]
  fn admit(take by: SignedIn<Text>, given: OfWithdrawal, edit tx: Tx) -> WithdrawalReader {
    if by.role < Int(Role.moderator) and withdrawn_by(edit tx, given.id) != by.id {
      fail error.forbidden("That's not a withdrawal of yours.")
    }

    WithdrawalReader { withdrawal_id: given.id }
  }
}

// Only a clip's creator can withdraw from it.
fn withdrawn_by(edit tx: Tx, withdrawal_id: Int) -> Text? {
  tx.one<Text>("""
    select clip.creator_id from {withdrawals()} join {clips()} on clip.id = withdrawal.clip_id
    where withdrawal.id = {withdrawal_id}
    """)
}

// The first migration adds this account, which is the only admin.
const admin_id: Str = "1"

data TokenOwner is Row { id: Int, role: Role }

// A busy server has tenants take turns, and serves each one's requests in order. So an account's
// withdrawals are a tenant of their own, or they'd wait behind all of its clips. No route has
// been found yet, so this knows a withdrawal by how its path is spelled. If that route is renamed,
// change this too. scenes/turns.tests checks it.
pub fn sign_in(request: http.SignInRequest, admin_token: keys.Key) -> auth.SignIn<Text> {
  caller = identify(request, admin_token)
  if not request.without_body().path.ends_with("/withdrawals") { return caller }

  caller.limit_by_tenant(id => "withdrawals of {id}")
}

// The admin's token is a setting. Every other is stored, as its hash.
fn identify(request: http.SignInRequest, admin_token: keys.Key) -> auth.SignIn<Text> {
  proof = auth.verify_key("ADMIN_TOKEN", request.bearer(), admin_token) catch e {
    return auth.key_unavailable(e)
  }

  if proof is not none {
    return auth.by_proof_lookup(proof, _ => :found(copy admin_id, Int(Role.admin)))
  }

  auth.by_hash(request.bearer(), hash => {
    owner = Accounts.whole().find_by_token<TokenOwner>("token_hash", hash) else return :unknown
    :found("{owner.id}", Int(owner.role))
  })
}

// ## Tables

pub type Accounts {}

Accounts is tables.OfMember {
  name = "account"
  member_column = "id"
}

pub fn accounts_for_admin(admin: Admin) -> sql.Writable<Accounts, sql.Everyone> {
  Accounts.whole().for_staff(admin)
}

pub data Profile is Row { id: Int, name: Text }

// The part of each account that's public, for the credits.
pub fn creators() -> sql.Rows<Profile> { "select id, name from {Accounts.whole().shared()}" }

pub type Clips {}

Clips is tables.OfMember {
  name = "clip"
  member_column = "creator_id"
}

pub fn clips() -> sql.Rows<Clips> { Clips.whole().shared().read_only() }

pub fn own_clips(creator: Publisher) -> sql.Writable<Clips> { Clips.writable(creator.account) }

pub type LargeClips {}

LargeClips is tables.OfMember {
  name = "large_clip"
  member_column = "creator_id"
}

pub fn own_large_clips(creator: Publisher) -> sql.Writable<LargeClips> {
  LargeClips.writable(creator.account)
}

pub type Segments {}
Segments is tables.Shared { name = "segment" }

pub fn segments() -> sql.Rows<Segments> { Segments.rows().read_only() }

pub fn segments_to_add() -> sql.Writable<Segments, sql.Everyone> { Segments.rows() }

pub type Runs {}
Runs is tables.Shared { name = "run" }

pub fn runs() -> sql.Rows<Runs> { Runs.rows().read_only() }

pub fn runs_to_add() -> sql.Writable<Runs, sql.Everyone> { Runs.rows() }

pub type Withdrawals {}
Withdrawals is tables.Shared { name = "withdrawal" }

pub fn withdrawals() -> sql.Rows<Withdrawals> { Withdrawals.rows().read_only() }

pub fn withdrawals_to_add() -> sql.Writable<Withdrawals, sql.Everyone> { Withdrawals.rows() }

pub type Removals {}
Removals is tables.Shared { name = "removal" }

pub fn removals() -> sql.Rows<Removals> { Removals.rows().read_only() }

pub fn removals_to_add(_: Moderator) -> sql.Writable<Removals, sql.Everyone> { Removals.rows() }

pub type RemovedSpans {}
RemovedSpans is tables.Shared { name = "removed_span" }

pub fn removed_spans() -> sql.Rows<RemovedSpans> { RemovedSpans.rows().read_only() }

pub fn removed_spans_to_add(_: Moderator) -> sql.Writable<RemovedSpans, sql.Everyone> {
  RemovedSpans.rows()
}

pub type Holdings {}
Holdings is tables.Shared { name = "holding" }

pub fn holdings() -> sql.Rows<Holdings> { Holdings.rows().read_only() }

pub fn holdings_to_refresh() -> sql.Writable<Holdings, sql.Everyone> { Holdings.rows() }

pub type HeldPassages {}
HeldPassages is tables.Shared { name = "held_passage" }

pub fn held_passages() -> sql.Rows<HeldPassages> { HeldPassages.rows().read_only() }

pub type OpenWithdrawals {}
OpenWithdrawals is tables.Shared { name = "open_withdrawal" }

pub fn open_withdrawals() -> sql.Rows<OpenWithdrawals> { OpenWithdrawals.rows().read_only() }

pub fn open_withdrawals_to_close() -> sql.Writable<OpenWithdrawals, sql.Everyone> {
  OpenWithdrawals.rows()
}
