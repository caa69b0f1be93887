// What's beside a thread: the reader's own mask, and everyone who has written there.
import ../../src/discussion { ShownPost }
import ../../src/shown { Mask }
import ./mask { MaskPicture, UnknownMask }

pub view SidePanel(my_mask: Mask?, posts: [ShownPost]) {
  <aside>
    <MyMask mask={my_mask}/>
    <Voices posts={posts}/>
  </aside>
}

view MyMask(mask: Mask?) {
  <section class="card my-mask">
    if mask is some(mine) {
      <MaskPicture mask={mine}/>
      <h2>"You're {mine.name} here"</h2>
      <p>"Only you can see that. In any other thread, you're someone else."</p>
    } else {
      <UnknownMask/>
      <h2>"You have no mask here yet"</h2>
      <p>"You'll get one when you reply, and keep it for this thread only."</p>
    }
  </section>
}

view Voices(posts: [ShownPost]) {
  <section>
    <h2>"In this thread"</h2>
    <ul class="voices">
      for (mask, count) in post_counts(posts) key mask.name {
        <li>
          <MaskPicture mask={mask}/>
          <span>{mask.name}</span>
          <small class="muted end">{count.with_noun("post", "posts")}</small>
        </li>
      }
    </ul>
  </section>
}

fn post_counts(posts: [ShownPost]) -> List<(Mask, Int)> {
  var counts = Map<Mask, Int>()
  for post in posts { counts.get_or_insert(post.mask, 0) += 1 }
  counts.map((mask, count) => (mask, count))
}
