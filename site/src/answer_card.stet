// An answer from the company, which has to look unlike any post. The buttons are the same on the
// reader's own, so that a screenshot doesn't put their address beside their alias. The server
// refuses those.
import icons { Icon }
import widgets/menus
import ../../share/post_ids { number_of }
import ../../src/discussion { ShownAnswer }
import ../../src/moderation
import ../../src/readable { ReadableAnswer }
import ./moderating { case_address }
import ./more_menu { MoreMenu }
import ./parts { Day, TypedText }

pub view AnswerCard(answer: ShownAnswer, is_moderator: Bool) {
  live number = number_of(answer.id)

  <article class="answer" class.gone={answer.signed is none} id="answer-{@number}">
    if answer.signed is some(signed) {
      <SignedAnswer answer={signed}/>
      <footer class="row"><AnswerMenu answer={answer} is_moderator={is_moderator}/></footer>
    } else {
      <p class="words gone">"An answer was hidden by a moderator."</p>
      if is_moderator {
        <a href={case_address(:answer(answer.id))}>"Open in moderation"</a>
      }
    }
  </article>
}

pub view SignedAnswer(answer: ReadableAnswer) {
  <header>
    <Icon name={icons.building_2}/>
    <strong>"Answer from the company"</strong>
    <small class="end"><Day at={answer.hour}/></small>
  </header>
  <p class="signature"><strong>{answer.office}</strong><span>{answer.address}</span></p>
  <TypedText class="words" text={answer.text}/>
}

view AnswerMenu(answer: ShownAnswer, is_moderator: Bool) {
  <MoreMenu target={:answer(answer.id)} i_reported={answer.i_reported}>
    if is_moderator {
      <menus.MenuItem on.click={await Server.moderation.set_answer_hidden(answer.id, true)}>
        <Icon name={icons.eye_off}/>"Hide answer"
      </menus.MenuItem>
      <menus.MenuLink href={case_address(:answer(answer.id))}>
        <Icon name={icons.scale}/>"Open in moderation"
      </menus.MenuLink>
    }
  </MoreMenu>
}
