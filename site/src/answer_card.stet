// An answer from the company, which has to look unlike any post.
import icons { Icon }
import ../../share/post_ids { number_of }
import ../../src/discussion { ShownAnswer }
import ../../src/readable { ReadableAnswer }
import ./parts { Day }

pub view AnswerCard(answer: ShownAnswer) {
  <article class="answer" class.gone={answer.signed is none} id="answer-{number_of(answer.id)}">
    if answer.signed is some(signed) {
      <SignedAnswer answer={signed}/>
    } else {
      <p class="words gone">"An answer was hidden by a moderator."</p>
    }
  </article>
}

pub view SignedAnswer(answer: ReadableAnswer) {
  <header>
    <Icon name={icons.building_2}/>
    <strong>"Answer from the company"</strong>
    <small class="end"><Day at={answer.hour}/></small>
  </header>
  <p class="signature"><strong>{answer.office}</strong><span>{answer.address}</span></p>
  <p class="words">{answer.text}</p>
}
