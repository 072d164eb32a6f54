// The practice service, which knows what each student has attempted.
import json { Json }
import web
import ./attempts { Attempt, ExerciseId }
import ./cutoffs { Cutoffs }
import ./history { History }
import ./service { ServiceFailure }

pub data Practice { api: web.Client, student: Text }

data Page<T> { items: List<T>, next: Text? }

Page<T: Json> is Json

// How far one of the service's lists has been read.
type Pager {
  list: Text,
  cursor: Text? = none,
  used_cursors: Set<Text> = Set(),
  has_more: Bool = true,
}

fn Practice.failure(self, list: Str, reason: Str) -> ServiceFailure {
  service.failure("the {list} of {@student} from the practice service", reason)
}

fn Pager.read<T: Json + Owned>(edit self, source: Practice) -> List<T> {
  require @has_more

  path: Url = "/students/{source.student}/{@list}"
  page = service.get_json<Page<T>>(source.api, path.add_query_param("cursor", @cursor)) catch e {
    fail source.failure(@list, e.operator_message())
  }

  if page.next is some(cursor) and not @used_cursors.add(cursor) {
    fail source.failure(@list, "its pages go round in a circle")
  }

  @has_more = page.next is not none
  @cursor = page.next
  take page.items
}

// Returns every exercise that the student has ever attempted.
pub fn Practice.attempted(self) -> Set<ExerciseId> {
  // The last page is reached, and nothing on any page is lost.
  claim if succeeds {
    (any Pager.read<ExerciseId>(pager, _) returned _ { not pager.has_more })
      and every Pager.read<ExerciseId>(_, _) returned ids {
        every id in ids { result.has(id) }
      }
  }

  var pager = Pager { list: "exercises" }, ids = Set<ExerciseId>()
  while pager.has_more { ids.extend(pager.read<ExerciseId>(self)) }
  ids
}

// The student's attempts, which are read from the newest back, and only as far as is needed.
pub type Feed { pub readonly past: History, pager: Pager }

pub fn Feed.new(cutoffs: Cutoffs) -> Feed {
  Feed { past: History(cutoffs), pager: Pager { list: "attempts" } }
}

pub spec fn Feed.is_finished(self) -> Bool { not @pager.has_more }

pub fn Feed.read_while(edit self, source: Practice, needs_more: fn(History) -> Bool) {
  claim if succeeds { @is_finished() or not needs_more(@past) }
  claim if succeeds { @past.continues(old @past) }
  claim if (old self).is_finished() { identical(self, old self) }

  while @pager.has_more and needs_more(@past) {
    invariant @past.continues(old @past)
    invariant if (old self).is_finished() { identical(self, old self) }

    for attempt in @pager.read<Attempt>(source) {
      invariant @past.continues(old @past)

      spec before = @past
      @past.add(attempt) catch history.OutOfOrder {} {
        fail source.failure(@pager.list, "they aren't listed newest first")
      }

      proof history.continuing_twice(old @past, before, @past)
    }
  }
}
