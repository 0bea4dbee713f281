// The inventory's answer to a lookup, which is never used if it's marked as incomplete.
import error
import json { Json, RawJson }
import web
import ./sent_history { SentResource }
import ./service

// A resource that the inventory doesn't know is left out. If a 404 meant that, a wrong URL would
// pass for a bill that nobody owns. `errors` or `next` may say that others are left out too.
data Answer is Json {
  resources: List<SentResource>,
  errors: RawJson? = none,
  next: RawJson? = none,
}

// What's needed of a bad answer to tell whether it says that it's incomplete.
data Marks is Json { errors: RawJson? = none, next: RawJson? = none }

pub fn resources_in(response: web.Response) -> List<SentResource> {
  // They're only taken from an answer that has been found to be complete.
  claim if succeeds {
    response.status == 200
      and last service.parse<Answer>(parsed) returned answer
      and identical(parsed, response)
      and identical(answer.resources, result)
      and is_empty(answer.errors)
      and is_empty(answer.next)
  }

  if response.status != 200 {
    fail error.other("its answer is incomplete, since its status is {response.status}")
  }

  answer = service.parse<Answer>(response) catch e {
    // An incomplete answer may have no list of resources, and then it's the mark that's named.
    marks = response.parse_json<Marks>()
    check_marks(marks.errors, marks.next)
    fail e
  }

  check_marks(answer.errors, answer.next)
  answer.resources
}

fn check_marks(errors: RawJson?, next: RawJson?) {
  for (name, mark) in [("errors", errors), ("next", next)] {
    if not is_empty(mark) {
      fail error.other("its answer is incomplete, since it has the field {name}")
    }
  }
}

// Whether it's left out, null, empty text, an empty list or an empty object.
fn is_empty(mark: RawJson?) -> Bool {
  text = (mark else return true).text()
  match text.bytes {
    ['[' | '{', ..] => text[1..].trim().size == 1
    else => text is "null" | `""`
  }
}
