// The routes for strains and their generation limits.
import error
import json { Json }
import server/http { Request, Response }
import server/store
import server/verbs { Verbs }
import ./access { Grower, Manager }
import ./paging { Page, Wanted }
import ./state { database, GenerationLimit, Name, stamp, Stamp, Strain }

pub fn add_routes(edit router: http.Router<Text>) {
  router.read("GET /strains", list)
  router.write("PUT /strains/:name", set_limit)
}

data StrainView is Json { name: Text, generation_limit: Int, limit_set: Stamp }

fn view(name: Str, strain: Strain) -> StrainView {
  StrainView { name, generation_limit: strain.generation_limit, limit_set: strain.limit_set }
}

fn list(_: Grower, request: Request, wanted: Wanted) -> Page<StrainView> {
  claim never uses store.Iter.limit except [store.Iter.page]
  claim if succeeds {
    paging.is_stores_page<Strain, store.ByKey, StrainView>(wanted, result)
  }

  database.read(request, state => {
    rows = state.strains.all()
    paging.reply(rows.page(wanted.cursor, wanted.limit, (name, strain) => view(name, strain)))
  })
}

data NewLimit is Json { generation_limit: GenerationLimit }

// The first limit that's set for a name creates the strain.
fn set_limit(manager: Manager, request: Request, name: Str, new: NewLimit) -> Response {
  // As a parameter's type, Name would turn a capital letter into a puzzling 404.
  if Name.of(name) is none {
    fail error.bad_request("a strain's name must be 1 to 64 lower-case letters, digits, - or _")
  }

  access.check_manager_write(request, manager.id, manager.role)
  database.write(request, manager, (state, tx) => {
    status: u16 = if state.strains.has(name) { 200 } else { 201 }
    strain = Strain { generation_limit: new.generation_limit, limit_set: stamp(tx) }
    state.strains.put(name, strain)
    http.json_of(status, view(name, strain))
  })
}
