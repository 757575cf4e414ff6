// The routes for a worker's sign-up sheet.
import error
import json { Json }
import server/http { Request, Response, SignedIn }
import server/verbs { Verbs }
import ./access
import ./signups { Sheet, Signup, UpToMinutes }
import ./spans { Hours }
import ./state { State, database }

pub fn add_routes(edit router: http.Router<Text>) {
  router.read("GET /workers/:id/signups", show)
  router.write("PUT /workers/:id/signups", replace_all)
}

type Word = yes | no

data SignupForm { hours: Hours, answer: Word, up_to_minutes: UpToMinutes? }
  where answer is :yes or up_to_minutes is none, "only a yes can have up_to_minutes"

type SignupForms = List<SignupForm> where it.size <= 100

data SheetForm is Json { signups: SignupForms }

fn SheetForm.sheet(self) -> Sheet {
  signups = @signups.sorted_by(it => it.hours.start).map(it => Signup {
    hours: it.hours.span(),
    answer: if it.answer is :yes { :yes(it.up_to_minutes) } else { :no },
  })

  for at in 1..signups.size {
    is_apart = not signups[at - 1].hours.overlaps(signups[at].hours)
    error.check(is_apart, "two sign-ups overlap", code: "overlapping_signups")
  }

  Sheet { signups }
}

fn view(state: State, id: Str) -> SheetForm {
  sheet = state.sheets.get(id) else return SheetForm { signups: [] }
  SheetForm {
    signups: sheet.signups.map(it => match it.answer {
      :yes(up_to_minutes) => SignupForm { hours: it.hours.hours(), answer: :yes, up_to_minutes }
      :no => SignupForm { hours: it.hours.hours(), answer: :no, up_to_minutes: none }
    }),
  }
}

fn show(caller: SignedIn<Text>, request: Request, id: Str) -> SheetForm {
  database.read(request, state => {
    access.require_self_or_overseer(state, caller, id)
    if not state.workers.has(id) { fail error.not_found() }
    view(state, id)
  })
}

fn replace_all(
  caller: SignedIn<Text>,
  request: Request,
  id: Str,
  form: http.Later<SheetForm>,
) -> Response {
  if caller.id != id { fail error.forbidden() }
  sheet = form.read().sheet()
  database.write(request, caller, (state, tx) => {
    if not state.workers.has(tx.user_id) { fail error.not_found() }
    state.sheets.put(tx.user_id, sheet)
    http.json_of(200, view(state, tx.user_id))
  })
}
