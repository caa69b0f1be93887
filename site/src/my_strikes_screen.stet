// A writer's own strikes, and whether they're paused.
import icons { Icon }
import locale
import tab
import ../../share/house_rules { strikes_for_a_pause }
import ../../src/my_strikes { MyStrike }
import ./contest_dialog { ContestDialog }
import ./layout { Shell }
import ./strike_parts { QuotedPost, StrikeStory }

view MyStrikesScreen() at "/strikes" in Shell {
  live record = await Server.my_strikes.record()
  live has_contested = @record.strikes.any(mine => mine.strike.contest is not none)

  task mark_read {
    run while @record.has_news and tab.visible
    restart on @record.news_count

    await Server.my_strikes.mark_read(@record.news_count)
  }

  <title>"Your strikes"</title>
  <header>
    <hgroup>
      <h1>"Your strikes"</h1>
      <p>"Only you can see this page. Moderators see each strike by itself, under its alias."</p>
    </hgroup>
  </header>
  <Tally count={@record.strikes.count(mine => mine.counts)} paused_until={@record.paused_until}/>
  if @record.strikes.is_empty() {
    <p class="empty">"None of your posts has ever had a strike."</p>
  }
  for mine in @record.strikes key mine.post.id {
    <MyStrikeCard mine={mine} suggests_holding={@has_contested}/>
  }
}

view Tally(count: Int, paused_until: Moment?) {
  <div class="card tally">
    <div class="pips" aria-hidden="true">
      for i in 0..strikes_for_a_pause {
        <span class.struck={i < count}>
          if i < count { <Icon name={icons.x}/> }
        </span>
      }
    </div>
    <hgroup>
      if paused_until is some(end) {
        <h2>"Your posting is paused until {locale.date_time(end)}"</h2>
        <p>
          "Nobody else is told. You can still read, and contest each strike. Afterward you start again from none."
        </p>
      } else {
        <h2>"{count} of {strikes_for_a_pause} strikes"</h2>
        <p>"Strikes add up across all your aliases. The third pauses your posting for a week."</p>
      }
    </hgroup>
  </div>
}

view MyStrikeCard(mine: MyStrike, suggests_holding: Bool) {
  live alias = mine.post.mask.name
  var is_contesting = false

  <article class="card post">
    <QuotedPost post={mine.post}>
      if mine.counts {
        <span class="badge danger">"Counts"</span>
      } else if mine.strike.ruling?.verdict == :lifted {
        <span class="badge success">"Lifted"</span>
      } else {
        <span class="badge">"Served"</span>
      }
    </QuotedPost>
    <StrikeStory strike={mine.strike} alias={@alias}/>
    if mine.strike.ruling is none {
      if mine.held_until is some(arrival) {
        <p class="muted held">"Your contest is held back until {locale.date_time(arrival)}."</p>
      } else if mine.strike.contest is none {
        <footer>
          <button on.click={@is_contesting = true}>
            <Icon name={icons.hand}/>"Contest as {@alias}"
          </button>
        </footer>
      }
    }
  </article>
  if @is_contesting {
    <ContestDialog
      post={mine.post}
      suggests_holding={suggests_holding}
      on.close={@is_contesting = false}
    />
  }
}
