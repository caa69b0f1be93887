// How the forum works, its house rules, what a mask can't do, and who speaks for the company.
import icons { Icon }
import ../../share/house_rules { Ground, max_thread_answers }
import ./layout { Shell }

view GuideScreen() at "/guide" in Shell {
  <title>"How it works"</title>
  <h1>"How it works"</h1>
  <Promises/>
  <div class="columns">
    <section>
      <h2>"House rules"</h2>
      <ul class="list points">
        for ground in Ground.all { <Point heading={ground.label}>{ground.rule}</Point> }
      </ul>
      <p class="muted">
        "A moderator can hide a post, or use “Hide with replies…” to hide the replies under it too, as when they repeat a name. That gives nobody a strike."
      </p>
    </section>
    <section>
      <h2>"What a mask can't hide"</h2>
      <ul class="list points">
        <Point heading="Your words">"A detail or a favorite phrase can give you away."</Point>
        <Point heading="Your timing">
          "A post appears at once. People may also notice which aliases go quiet while you're away, paused or locked out."
        </Point>
        <Point heading="Your screen">
          "It marks your own posts, so don't share it. Your browser's history has your searches and the threads that you opened. Use your own device and network if you can."
        </Point>
        <Point heading="The server's disk">
          "It has to remember whose each alias is. No screen shows that, but someone with access to the server itself could find out."
        </Point>
        <Point heading="Your mailbox">
          "Whoever can read your email could reset your password, and see your masks. You'd only notice while you still sign in. So before you leave, use “Close my account…”, under Account, and nobody will ever sign in as you again."
        </Point>
      </ul>
    </section>
  </div>
  <CompanyAnswers/>
}

view CompanyAnswers() {
  <div class="columns">
    <section>
      <h2>"Answers from the company"</h2>
      <ul class="list points">
        <Point heading="An alias never speaks for the company">
          "Whatever it says about itself. A real answer stands below the opening post, in a frame, with its writer's address and office."
        </Point>
        <Point heading="Offices">
          "An admin can give anyone an office, such as Head of People. Only they can answer. They still post under aliases like everyone else, and nothing ties those to their answers."
        </Point>
        <Point heading="An answer stands">
          "Nobody rewrites or withdraws it, so a correction is another answer. A thread takes up to {max_thread_answers}, and a search finds their words."
        </Point>
        <Point heading="An answer isn't a post">
          "It takes no agreements or strikes, and a pause doesn't stop it. You can report it, and any moderator but its writer can hide it."
        </Point>
      </ul>
    </section>
    <section>
      <h2>"A thread's status"</h2>
      <ul class="list points">
        <Point heading="Awaiting answer">
          "Its starter has asked for an answer, on the new thread's form or later. The list counts these threads, and can be filtered by status."
        </Point>
        <Point heading="Answered">
          "An answer has come since. A hidden one doesn't count. If you started the thread, Your masks has a dot until you've opened it, and only you see that."
        </Point>
        <Point heading="Resolved">
          "Its starter has read the answers, and is satisfied. If you aren't, ask again. You can do either while you're paused, and your mask stays on."
        </Point>
        <Point heading="No status">
          "Nobody has asked or answered, or the opening post is withdrawn or hidden. Without that post, a thread keeps its answers, but can't be asked about, answered or resolved."
        </Point>
      </ul>
    </section>
  </div>
}

view Point(heading: Str, children: view()) {
  <li><div>{heading}<small>children()</small></div></li>
}

pub view Promises() {
  <ul class="promises">
    <li>
      <Icon name={icons.drama}/>
      <h2>"One thread, one mask"</h2>
      <p>
        "You keep an alias for a whole thread, so people can follow what you say. In the next, you're someone new."
      </p>
    </li>
    <li>
      <Icon name={icons.eye_off}/>
      <h2>"Moderators see masks too"</h2>
      <p>
        "They can give a post a strike, with a reason. Neither they nor the admins are ever shown who wrote it."
      </p>
    </li>
    <li>
      <Icon name={icons.scale}/>
      <h2>"Three strikes, one quiet week"</h2>
      <p>
        "Your third strike pauses your posting, and only you are told. You can contest each one under its alias."
      </p>
    </li>
  </ul>
}
