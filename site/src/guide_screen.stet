// How the forum works, its house rules, and what a mask can't do.
import icons { Icon }
import ../../share/house_rules { Ground }
import ./layout { Shell }

view GuideScreen() at "/guide" in Shell {
  <title>"How it works"</title>
  <h1>"How it works"</h1>
  <Promises/>
  <div class="columns">
    <section>
      <h2>"House rules"</h2>
      <ul class="list points">
        for ground in Ground.all { <Point heading={ground.label}>{ground.rule}</Point> }
      </ul>
    </section>
    <section>
      <h2>"What a mask can't hide"</h2>
      <ul class="list points">
        <Point heading="Your words">"A detail or a favorite phrase can give you away."</Point>
        <Point heading="Your timing">
          "A post appears at once. People may also notice which aliases go quiet while you're away, paused or locked out."
        </Point>
        <Point heading="Your screen">
          "It marks your own posts, so don't share it. Your browser's history has your searches and the threads that you opened. Use your own device and network if you can."
        </Point>
        <Point heading="The server's disk">
          "It has to remember whose each alias is. No screen shows that, but someone with access to the server itself could find out."
        </Point>
        <Point heading="Your mailbox">
          "Whoever can read your email could reset your password. You'd notice, since yours would stop working."
        </Point>
      </ul>
    </section>
  </div>
}

view Point(heading: Str, children: view()) {
  <li><div>{heading}<small>children()</small></div></li>
}

pub view Promises() {
  <ul class="promises">
    <li>
      <Icon name={icons.drama}/>
      <h2>"One thread, one mask"</h2>
      <p>
        "You keep an alias for a whole thread, so people can follow what you say. In the next, you're someone new."
      </p>
    </li>
    <li>
      <Icon name={icons.eye_off}/>
      <h2>"Moderators see masks too"</h2>
      <p>
        "They can give a post a strike, with a reason. Neither they nor the admins are ever shown who wrote it."
      </p>
    </li>
    <li>
      <Icon name={icons.scale}/>
      <h2>"Three strikes, one quiet week"</h2>
      <p>
        "Your third strike pauses your posting, and only you are told. You can contest each one under its alias."
      </p>
    </li>
  </ul>
}
