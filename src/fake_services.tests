// Both services, as README.md describes them. They know one student, ann.
import json { Json }
import server/scenarios { FakeResponse, PeerRequest, Peers }
import ./attempts { Attempt, ExerciseId }
import ./samples { now }
import ./skills { Exercise, Skill }

// The student's records and the curriculum. This is all that the model sees.
pub data World {
  skills: List<Skill> = [],
  unlisted: List<Exercise> = [],   // exercises that can be looked up, even if no skill lists them
  unknown: List<ExerciseId> = [],  // exercises that can't be looked up, even if a skill lists them
  attempts: List<Attempt> = [],    // newest first
  page_size: Size = 2,
}

// How the services misbehave. By default, they don't.
pub data Faults {
  list_lag: Duration = 0s,  // how long an attempt takes to reach the list of attempted exercises
  broken_page: Int? = none,  // where a page of attempts starts that always fails
  empty_answer: Text = `"answer":"",`,  // how an attempt's empty answer is sent
  calls_a_second: Size? = none,  // each service answers 429 past this
  retry_after: Int? = none,  // the seconds that such an answer asks for
  trouble: Trouble? = none,
}

// The call whose path ends with this name gets these answers before it gets the right one.
pub data Trouble { name: Text, answers: List<FakeResponse> }

pub fn World.with_attempts(self, take more: List<Attempt>) -> World {
  World { ..self, attempts: (more + @attempts).sorted_by(attempt => now() - attempt.at) }
}

pub shared data Services {
  world: World = World {},
  faults: Faults = Faults {},
  admitted: Map<Text, List<Moment>> = Map(),  // each service's calls in the last second
  troubled_tries: List<Moment> = [],
}

pub fn too_many_requests(retry_after: Int?) -> FakeResponse {
  seconds = retry_after else return FakeResponse { status: 429 }
  FakeResponse { status: 429, headers: [("Retry-After", "{seconds}")] }
}

fn Services.admits(edit self, request: PeerRequest) -> Bool {
  limit = @faults.calls_a_second else return true
  edit times = @admitted.get_or_insert(request.peer, [])
  times.retain(at => request.at - at < 1s)
  if times.size >= limit { return false }

  times.push(request.at)
  true
}

pub fn Services.load(edit self, take world: World, take faults: Faults = Faults {}) {
  @world = world
  @faults = faults
}

pub Services is Peers {
  fn respond(edit self, request: PeerRequest) -> FakeResponse {
    if @faults.trouble is some(trouble) and request.route.last() == trouble.name {
      @troubled_tries.push(request.at)
      if trouble.answers.get(@troubled_tries.size - 1) is some(answer) { return answer }
    }

    if not @admits(request) { return too_many_requests(@faults.retry_after) }
    if request.route is [_, _, _, "attempts"] and page_start(request) == @faults.broken_page {
      return FakeResponse { status: 500 }
    }

    body = if request.peer == "practice" {
      @world.practice(request, @faults)
    } else {
      @world.curriculum(request)
    }

    FakeResponse { body: body else return FakeResponse { status: 404 } }
  }
}

fn World.practice(self, request: PeerRequest, faults: Faults) -> Text? {
  match request.route {
    ["GET", "students", "ann", "attempts"] =>
      page(@attempts, @page_size, request)?.replace(`"answer":"",`, faults.empty_answer)
    ["GET", "students", "ann", "exercises"] => {
      lag = faults.list_lag
      listed = @attempts.filter(attempt => lag == 0s or now() - attempt.at > lag)
      page(Set.of(listed.map(attempt => attempt.exercise)).keys(), @page_size, request)
    }
    else => none
  }
}

// What the curriculum answers when it's asked for an exercise.
pub fn World.exercise(self, id: Str) -> Exercise? {
  if @unknown.any(gone => gone == id) { return none }
  exercises = @skills.flat_map(skill => skill.exercises) + @unlisted
  exercises.first_where(exercise => exercise.id == id)
}

fn World.curriculum(self, request: PeerRequest) -> Text? {
  match request.route {
    ["GET", "skills", id] => json.encode(try @skills.first_where(skill => skill.id == id))
    ["GET", "exercises", id] => json.encode(try @exercise(id))
    else => none
  }
}

const cursor_prefix = "a&b=+/ "  // This only survives the trip if it's escaped.

fn page_start(request: PeerRequest) -> Int? {
  (request.query.get("cursor") else "0").trim_prefix(cursor_prefix).to_int()
}

fn page<T: Json>(items: [T], size: Size, request: PeerRequest) -> Text? {
  start = try page_start(request)
  next = if start + size < items.size {
    json.quote("{cursor_prefix}{start + size}")
  } else {
    "null"
  }

  shown = items[start..].first_items(size).map(item => json.encode(item)).join(",")
  "\{\"items\": [{shown}], \"next\": {next}}"
}
