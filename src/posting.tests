import server/scenarios { TestClient }
import ./main { play }
import ./people { joined }

// Starts a thread, and returns its opening post's id.
pub fn started(writer: TestClient, title: Str, text: Str = "Is it just me?") -> PostId {
  post_ids.opening_of(writer.send(Server.posting.start(title, :pay, text)))
}

pub fn replied(writer: TestClient, to: PostId, text: Str = "Me too.") -> PostId {
  writer.send(Server.posting.reply(post_ids.thread_of(to), none, text))
}

test "each thread numbers its own posts" with scenarios {
  play(() => {
    ann = joined("ann")
    (pay, desks) = (started(ann, "Pay"), started(ann, "Desks"))
    expect replied(ann, desks) == (2, 2)
    expect replied(ann, pay) == (1, 2)
  })
}

test "a reply needs a thread and a post that exist" with scenarios {
  play(() => {
    ann = joined("ann")
    _ = started(ann, "Pay")
    expect ann.send(Server.posting.reply(2, none, "Hi")) fails e
      and e.message == "There's no such thread."
    expect ann.send(Server.posting.reply(1, 2, "Hi")) fails e
      and e.message == "There's no such post."
  })
}
