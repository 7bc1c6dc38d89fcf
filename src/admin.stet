// The routes by which the admin sets the service up.
import codec
import error
import json { Json }
import server/auth
import server/http { Created, Reply, Request, Response, SignedIn }
import server/verbs { Verbs }
import ./access { Admin }
import ./lookup
import ./names { Name }
import ./state { database, Account, Policy, Role, Site }

pub fn add_routes(edit router: http.Router<Text>) {
  router.read("GET /sites", list_sites)
  router.write("POST /sites", add_site)
  router.read("GET /accounts", list_accounts)
  router.write("POST /accounts", add_account)
  router.write("DELETE /accounts/:name", revoke_account)
  router.read("GET /policy", show_policy)
  router.write("PATCH /policy", change_policy)
}

data Sites is Json { sites: List<Text> }

fn list_sites(_: SignedIn<Text>, request: Request) -> Sites {
  database.read(request, state => Sites { sites: state.sites.all().keys() })
}

data NamedSite is Json { name: Name }

fn add_site(admin: Admin, request: Request, site: NamedSite) -> Response {
  if site.name == names.summit {
    fail error.bad_request("The summit can't be a site.", code: "reserved_name")
  }

  database.write(request, admin, (state, tx) => {
    if state.sites.has(site.name) { fail error.conflict(code: "name_taken") }
    state.sites.insert(site.name, Site { registered_at: tx.now })
    Created(site).respond()
  })
}

type RoleName = instrument | archive | technician | operator
data NewAccount is Json { name: Name, role: RoleName, site: Name? = none }

fn NewAccount.full_role(self) -> Role {
  match (@role, @site) {
    (:archive, some(site)) => :archive(site)
    (:instrument, none) => :instrument
    (:technician, none) => :technician
    (:operator, none) => :operator
    else => fail error.bad_request("An archive needs a site, and no other role has one.")
  }
}

data AccountView is Json { name: Text, role: RoleName, site: Text?, revoked: Bool }

fn account_view(name: Str, account: Account) -> AccountView {
  role: RoleName = match account.role {
    :instrument => :instrument
    :archive(_) => :archive
    :technician => :technician
    :operator => :operator
  }

  AccountView { name, role, site: account.role.site(), revoked: account.token_hash is none }
}

data Accounts is Json { accounts: List<AccountView> }

fn list_accounts(_: Admin, request: Request) -> Accounts {
  database.read(request, state => {
    Accounts { accounts: state.accounts.all().map(row => account_view(row.key(), row.value())) }
  })
}

fn add_account(admin: Admin, request: Request, new: NewAccount) -> Response {
  role = new.full_role()
  database.write(request, admin, (state, _) => {
    if role is :archive(site) { lookup.check_site(state, site) }
    if state.accounts.has(new.name) { fail error.conflict(code: "name_taken") }

    token = auth.new_token()
    account = Account { role, token_hash: codec.hex(token.hash) }
    state.accounts.insert(new.name, account)
    Created(account_view(new.name, account)).respond().with_token("token", token)
  })
}

fn revoke_account(admin: Admin, request: Request, name: Str) -> Response {
  database.write(request, admin, (state, tx) => {
    tx.allow_when_full()
    was_found = state.accounts.update(name, account => { account.token_hash = none })
    if not was_found { fail error.not_found() }
    http.empty(204)
  })
}

fn show_policy(_: SignedIn<Text>) -> Policy { database.state().policy }

fn change_policy(admin: Admin, request: Request, patch: http.Patch<Policy>) -> Response {
  database.write(request, admin, (state, tx) => {
    tx.allow_when_full()

    // allow(mass-assignment): the admin may set all of the policy.
    state.policy = patch.applied_to(state.policy)
    http.json_of(200, state.policy)
  })
}
