// A person's own aliases, and the threads that they belong to.
import ../../src/my_masks { MyMask }
import ./layout { Shell }
import ./mask { MaskPicture }
import ./parts { Day, StatusBadge }

view MyMasksScreen() at "/masks" in Shell {
  live masks = await Server.my_masks.list()

  <title>"Your masks"</title>
  <header>
    <hgroup>
      <h1>"Your masks"</h1>
      <p>"Only you can see that these belong together, so mind who is behind you."</p>
    </hgroup>
  </header>
  if @masks.is_empty() {
    <p class="empty">"You'll get a mask for each thread that you write in."</p>
  }
  <ul class="mask-wall">
    for mine in @masks { <MaskCard mine={mine}/> }
  </ul>
}

view MaskCard(mine: MyMask) {
  <li class="card">
    <MaskPicture mask={mine.mask}/>
    <h2 class="alias">{mine.mask.name}</h2>
    <a href="/threads/{mine.thread}">{mine.title}</a>
    <StatusBadge status={mine.status}/>
    if mine.has_unread_answer { <p class="unread"><span class="news"></span>"New answer"</p> }
    <small class="muted">
      "{mine.my_posts.with_noun("post", "posts")} of yours · active " <Day at={mine.active_hour}/>
    </small>
    if mine.posts_since > 0 {
      <span class="badge primary">
        "{mine.posts_since.with_noun("reply", "replies")} since yours"
      </span>
    }
  </li>
}
