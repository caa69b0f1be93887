// The list of threads.
import ../share/topics { Topic }
import ./state { State }

pub data Summary { key id: Int, title: Text, topic: Topic }

export query list(db: State) -> List<Summary> {
  newest_first = db.forum.threads.all().reversed().to_list()
  newest_first.map(((id, thread)) => Summary { id, title: thread.title, topic: thread.topic })
}
