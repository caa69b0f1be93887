// A post or an answer with all that moderators know of it, and what they can do about it. The
// buttons are the same on a moderator's own, so that sharing this screen doesn't give them away.
// The server refuses those.
import calls { Seen }
import icons { Icon }
import widgets/dialog
import widgets/toasts
import ../../share/house_rules { Ground, Verdict }
import ../../share/post_ids { number_of, thread_of }
import ../../share/targets { noun_for, Target }
import ../../src/desk { AnswerCase, Case }
import ../../src/moderation
import ../../src/shown { Quote, ShownStrike }
import ./answer_card { SignedAnswer }
import ./form_fields { LongField }
import ./moderating { dismiss_reports, set_hidden }
import ./strike_dialog { StrikeDialog }
import ./strike_parts { QuotedPost, StrikeStory }

pub view CaseCard(case: Case) {
  <article class="card post">
    <QuotedPost post={case.post}/>
    if not case.reports.is_empty() { <Reports grounds={case.reports}/> }
    if case.strike is some(strike) {
      <StrikeStory strike={strike} alias={case.post.mask.name}/>
    }
    <CaseButtons case={case}/>
    if case.needs_second_opinion and case.strike?.ruling is none {
      <small class="muted">
        "You gave this strike, so for two days only another moderator can uphold it."
      </small>
    }
  </article>
}

pub view AnswerCaseCard(case: AnswerCase) {
  <article class="answer">
    <SignedAnswer answer={case.answer}/>
    <p class="row">
      <a href="/threads/{thread_of(case.id)}#answer-{number_of(case.id)}">{case.title}</a>
      if case.is_hidden { <span class="badge">"Hidden"</span> }
    </p>
    if not case.reports.is_empty() { <Reports grounds={case.reports}/> }
    <footer class="row">
      <DismissButton target={:answer(case.id)} reports={case.reports}/>
      <HideButton target={:answer(case.id)} is_hidden={case.is_hidden}/>
    </footer>
  </article>
}

view Reports(grounds: [Ground]) {
  <div class="row reports">
    for ground in Ground.all if grounds.has(ground) {
      count = grounds.count(it => it == ground)
      <span class="badge warning">
        <Icon name={icons.flag}/>"{ground.label}: {count.with_noun("report", "reports")}"
      </span>
    }
  </div>
}

view CaseButtons(case: Case) {
  live id = case.post.id
  var is_striking = false

  <footer>
    if case.strike is some(strike) { <RulingButtons case={case} strike={strike}/> }
    if case.strike?.ruling is none and not case.i_struck {
      <button on.click={@is_striking = true}>
        if case.strike is none { "Give a strike…" } else { "Add your reason…" }
      </button>
    }
    <DismissButton target={:post(@id)} reports={case.reports}/>
    if not case.post.is_withdrawn {
      <HideButton target={:post(@id)} is_hidden={case.post.is_hidden}/>
    }
  </footer>
  if @is_striking {
    <StrikeDialog id={@id} alias={case.post.mask.name} on.close={@is_striking = false}/>
  }
}

// Draw this even while there are no reports, so that it knows which came while it was on screen.
view DismissButton(target: Target, reports: List<Ground>) {
  live dismissal = calls.deciding_on(reports)

  if not reports.is_empty() {
    <button on.click={await dismiss_reports(target, @dismissal.seen)}>"Dismiss reports"</button>
  }
}

view HideButton(target: Target, is_hidden: Bool) {
  <button class="ghost end" on.click={await set_hidden(target, not is_hidden)}>
    if is_hidden { "Show {noun_for(target)} again" } else { "Hide {noun_for(target)}" }
  </button>
}

view RulingButtons(case: Case, strike: ShownStrike) {
  // In the dialog's own view, this would miss a change that came just before it opened.
  live decision = calls.deciding_on(strike)
  var chosen: Verdict? = none

  if strike.ruling?.verdict != :lifted { <button on.click={@chosen = :lifted}>"Lift…"</button> }
  if strike.ruling is none and strike.contest is not none {
    <button disabled={case.needs_second_opinion} on.click={@chosen = :upheld}>"Uphold…"</button>
  }
  if @chosen is some(verdict) {
    <RulingDialog
      post={case.post}
      seen={@decision.seen}
      verdict={verdict}
      on.close={@chosen = none}
    />
  }
}

view RulingDialog(post: Quote, seen: Seen<ShownStrike>, verdict: Verdict, on.close) {
  live verb = if verdict is :lifted { "Lift" } else { "Uphold" }

  <dialog.AlertDialog aria-label="{@verb} this strike" on.close={on.close()}>
    <form
      on.submit={
        await Server.moderation.decide(post.id, seen, verdict, form)
        toasts.show("Strike {verdict.name}.", kind: :success)
        await on.close()
      }
    >
      <h2>"{@verb} this strike"</h2>
      <p class="muted">
        match verdict {
          :lifted => "It stops counting at once, and this post can't be given another."
          :upheld => "It goes on counting, and can't be contested again."
        }
      </p>
      <LongField label="Reason, which the writer will read" name="note" required/>
      <fieldset name="also_show">
        if verdict is :lifted and post.is_hidden and not post.is_withdrawn {
          // This can appear while the dialog is open, so it mustn't start ticked.
          <label><input type="checkbox" name="also_show"/>"Show the post again"</label>
        }
      </fieldset>
      <footer>
        <button type="button" on.click={on.close()}>"Cancel"</button>
        <button class="primary">"{@verb} strike"</button>
      </footer>
    </form>
  </dialog.AlertDialog>
}
