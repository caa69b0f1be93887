import tasks
import server/scenarios { TestClient, kill, start, wait }
import ./main { play }
import ./people { joined }
import ./posting { replied, started }

pub fn struck(moderator: TestClient, id: PostId, note: Str = "That's an insult.") -> PostId {
  moderator.send(Server.moderation.give_strike(id, :attack, note))
  id
}

// Tries to reply in the first thread.
pub fn is_paused(writer: TestClient) -> Bool {
  _ = replied(writer, (1, 1)) catch refusal {
    expect refusal.message.starts_with("Your posting is paused")
    return true
  }

  false
}

test "strikes under three aliases pause their writer for a week, and nobody else" with scenarios {
  play(() => {
    (ann, bo, mo) = (joined("ann"), joined("bo"), joined("mo", :moderator))
    pay = struck(mo, started(ann, "Pay"))
    _ = struck(mo, replied(bo, pay))
    _ = struck(mo, replied(ann, started(bo, "Desks")))
    expect not is_paused(ann)

    _ = struck(mo, started(ann, "Lunch"))
    kill()
    start([])
    expect is_paused(ann) and not is_paused(bo)
    expect started(ann, "A new mask") fails e and e.kind is :forbidden
    wait(168h - 1m)
    expect is_paused(ann)
    wait(1m)
    expect not is_paused(ann)
  })
}

test "three moderators who strike one post at once have given one strike" with scenarios {
  play(() => {
    simulate(only: [], () => {
      ann = joined("ann")
      moderators = ["mo", "mi", "mu"].map(name => joined(name, :moderator))
      pay = started(ann, "Pay")
      _ = tasks.map_index(3, i => struck(moderators[i], pay))
      _ = struck(moderators[0], replied(ann, pay))
      expect not is_paused(ann)
      _ = struck(moderators[0], replied(ann, pay))
      expect is_paused(ann)
    })
  })
}

test "striking a post again after the pause doesn't bring its strike back" with scenarios {
  play(() => {
    (ann, mo, mi) = (joined("ann"), joined("mo", :moderator), joined("mi", :moderator))
    posts = ["A", "B", "C"].map(title => struck(mo, started(ann, title)))
    wait(169h)
    for id in posts { _ = struck(mi, id) }
    expect not is_paused(ann)
  })
}

test "a strike takes a moderator, someone else's post and a reason" with scenarios {
  play(() => {
    (ann, mo) = (joined("ann"), joined("mo", :moderator))
    (anns, mos) = (started(ann, "Pay"), started(mo, "Desks"))
    expect struck(ann, mos) fails e and e.message == "Only moderators can do that."
    expect struck(mo, mos) fails e and e.message.starts_with("This is your own post")
    expect struck(mo, (9, 1)) fails e and e.kind is :not_found
    no_reason = mo.with_header("idempotency-key", "k1")
      .post("/_calls/moderation/give_strike", `{"id":[1,1],"ground":"attack","note":" "}`)
    expect no_reason.contains("Say why")
    expect struck(mo, struck(mo, anns)) fails e and e.message.starts_with("You've already")
  })
}
