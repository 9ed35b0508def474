// The routes that list a zone's mornings, and let a manager choose which of them count.
import error
import json { Json }
import time { Date }
import server/http { Request, Response, SignedIn }
import server/verbs { Verbs }
import ./access { Pass }
import ./mornings { Morning }
import ./state { database, Choice, State }
import ./units { Celsius }

pub fn add_routes(edit router: http.Router<Text>) {
  router.read("GET /sites/:site/zones/:zone/mornings", list_mornings)
  router.write("PUT /sites/:site/zones/:zone/mornings/:date", choose)
}

type Use = learned | overridden | missing_readings | no_warmup | left_out

data MorningView is Json {
  date: Date,
  opened_at: Moment,
  target_c: Celsius,
  indoor_at_opening_c: Celsius?,
  missed_comfort: Bool?,
  verdict: Use,
}

data Mornings is Json { mornings: List<MorningView> }

fn view(date: Date, morning: Morning, is_left_out: Bool) -> MorningView {
  MorningView {
    date,
    opened_at: morning.goal.opens,
    target_c: morning.goal.target,
    indoor_at_opening_c: morning.indoor_at_opening,
    missed_comfort: morning.indoor_at_opening.map(_ => morning.missed_comfort()),
    verdict: match morning.verdict {
      _ if is_left_out => :left_out
      :usable(_) => :learned
      :overridden => :overridden
      :missing_readings => :missing_readings
      :no_warmup => :no_warmup
    },
  }
}

fn list_mornings(caller: SignedIn<Text>, request: Request, site: Str, zone: Str) -> Mornings {
  now = Clock.now()
  database.read(request, state => {
    pass = access.enter(state, caller.id, site, :use_zone(zone))
    _ = pass.zone(state, zone)
    past = pass.past_mornings(state, zone, now).reversed()
    left_out = pass.left_out(state, zone)
    Mornings { mornings: past.map(((date, morning)) => view(date, morning, left_out.has(date))) }
  })
}

data ChoiceForm is Json { counts: Bool }

// No choice makes a spoiled morning usable, so one that counts goes by its readings like any other.
fn choose(
  caller: SignedIn<Text>,
  request: Request,
  site: Str,
  zone: Str,
  date: Date,
  form: ChoiceForm,
) -> Response {
  database.write(request, caller, (state, tx) => {
    pass = access.enter(state, tx.user_id, site, :manage)
    past = pass.past_mornings(state, zone, tx.now)
    (_, morning) = error.found(past.first_where(((listed, _)) => listed == date))
    if morning.verdict is :no_warmup and not pass.left_out(state, zone).has(date) {
      fail error.conflict("this morning has no warm-up to learn from", code: "no_warmup")
    }

    save_choice(edit state, pass, zone, date, Choice { counts: form.counts })
    http.json_of(200, view(date, morning, is_left_out: not form.counts))
  })
}

// Only a manager may change the choices, so those of forgotten mornings go here, and not at the
// report that forgets them.
fn save_choice(edit state: State, pass: Pass, zone: Str, date: Date, choice: Choice) {
  // No morning, reading or start changes, and no choice of another morning that's kept.
  claim identical(state, State { ..old state, choices: state.choices })
  claim pass.choice_at(state, zone, date) == some(choice)
  claim every key: (Text, Text, Date) {
    identical(state.choices.row(key), (old state).choices.row(key))
      or (key.0 == pass.site_id()
        and key.1 == zone
        and (key.2 == date or (state.choices.row(key) is none and state.mornings.row(key) is none)))
  }

  for key in state.choices.keys_in(:under((pass.site_id(), zone))) {
    if not state.mornings.has(key) { state.choices.remove(key) }
  }

  state.choices.put((pass.site_id(), zone, date), pass.seal(choice))
}
