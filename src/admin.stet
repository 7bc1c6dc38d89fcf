// The routes by which the admin sets the service up.
import error
import json { Json }
import server/http { Created, Reply, Request, Response }
import server/verbs { Verbs }
import ./access { Admin }
import ./names { Name }
import ./state { database, Site }

pub fn add_routes(edit router: http.Router<Text>) { router.write("POST /sites", add_site) }

data NamedSite is Json { name: Name }

fn add_site(admin: Admin, request: Request, site: NamedSite) -> Response {
  if site.name == names.summit {
    fail error.bad_request("The summit can't be a site.", code: "reserved_name")
  }

  database.write(request, admin, (state, tx) => {
    if state.sites.has(site.name) { fail error.conflict(code: "name_taken") }
    state.sites.insert(site.name, Site { registered_at: tx.now })
    Created(site).respond()
  })
}
