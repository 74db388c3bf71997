// The routes for plates, jars and blocks.
import json { Json }
import server/http { Created, Reply, Request, Response }
import server/verbs { Verbs }
import ./access { Grower }
import ./lineage
import ./refusal { Refusal }
import ./state { Container, database, Kind, Name, stamp, Stamp }

pub fn add_routes(edit router: http.Router<Text>) {
  router.write("POST /cultures", start_culture)
  router.read("GET /containers/:label", show)
}

data ContainerView is Json {
  label: Text,
  strain: Text,
  kind: Kind,
  generation: Int,
  ancestors: List<Text>,
  recorded: Stamp,
}

fn view(label: Str, container: Container) -> ContainerView {
  ContainerView {
    label,
    strain: container.strain,
    kind: container.kind,
    generation: container.generation(),
    ancestors: container.ancestors,
    recorded: container.recorded,
  }
}

data NewCulture is Json { label: Name, strain: Name }

fn start_culture(grower: Grower, request: Request, new: NewCulture) -> Response {
  database.write(request, grower, (state, tx) => {
    plate = lineage.start_culture(edit state, new.label, new.strain, stamp(tx)) catch refusal {
      fail refusal.to_error()
    }

    Created(view(new.label, plate)).respond()
  })
}

fn show(_: Grower, request: Request, label: Str) -> ContainerView {
  database.read(request, state => {
    container = state.containers.get(label) else fail Refusal.unknown_container.to_error()
    view(label, container)
  })
}
