// The routes that show the alert level, and what it takes to change it.
import json { Json }
import time
import server/http { Anyone, SignedIn }
import server/verbs { Verbs }
import ./policy { Level }
import ./state { database, State }

pub fn add_routes(edit router: http.Router<Text>) {
  router.read("GET /level", show_level)
  router.read("GET /policy", show_policy)
}

data LevelView { level: Level, since: Moment? }
LevelView is Json { writes_null = true }

// The level is public, so this needs no token, and names nobody.
fn show_level(_: Anyone) -> LevelView { view_level(database.state()) }

fn view_level(state: State) -> LevelView {
  claim result.level == state.level

  id = state.set_by else return LevelView { level: state.level, since: none }
  decision = state.ballots.get(id)?.decision else panic("the ballot that set the level is decided")
  LevelView { level: state.level, since: decision.at }
}

data PolicyView {
  levels: List<Level>,
  scientists: List<Text>,
  quorum: Int,
  quiet_period_seconds: time.Seconds,
  last_unrest: Moment?,
  downgrades_blocked_until: Moment?,
  downgrades_blocked_by: Text?,
}

PolicyView is Json { writes_null = true }

fn show_policy(_: SignedIn<Text>) -> PolicyView {
  (state, now) = (database.state(), Clock.now())
  PolicyView {
    levels: Level.all,
    scientists: state.policy.scientists.keys().sorted(),
    quorum: state.policy.quorum,
    quiet_period_seconds: state.policy.quiet_period,
    last_unrest: state.last_unrest,
    downgrades_blocked_until: state.policy.blocked_until(state.last_unrest, now),
    downgrades_blocked_by: state.blocked_by(now),
  }
}
