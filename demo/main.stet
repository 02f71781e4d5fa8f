// A server's table of open sessions. Old ones close as fast as new ones open, and the table neither
// grows nor gets slower.
import overflow_map { OverflowMap }
import random

data Session { user: Text, requests: Int = 0 }

// This is just what a table of 1,024 chunks holds, so it's as crowded as a table gets.
const open_sessions = 12_288

fn report(when: Str, sessions: OverflowMap<Int, Session>) {
  probes = sessions.probe_lengths()
  hit = probes.mean_hit.to_fixed(2)
  miss = probes.mean_miss.to_fixed(2)
  table_size = "{sessions.size} of {sessions.capacity()} keys"
  Console.print("{when.pad_end(21)}{table_size}, drift {sessions.drift()}, hit {hit}, miss {miss}")
}

fn main() {
  var sessions = OverflowMap<Int, Session>.new(), rng = random.new(1)
  var open_ids = List.filled_by(open_sessions, id => id), next_id = open_sessions
  for id in open_ids { sessions.put(id, Session { user: "user {id}" }) }
  report("at the start", sessions)

  for round in 1..=3 {
    for _ in 0..50_000 {
      sessions.remove(replace(edit open_ids[rng.below(open_sessions)], next_id))
      sessions.put(next_id, Session { user: "user {next_id}" })
      next_id += 1

      caller = open_ids[rng.below(open_sessions)]
      if edit sessions.get(caller) is some(session) { session.requests += 1 }
    }

    report("after {round * 50_000} logins", sessions)
  }

  sessions.tidy()
  report("tidied", sessions)

  sessions.retain((_, edit session) => session.requests > 0)
  report("idle ones closed", sessions)
}
