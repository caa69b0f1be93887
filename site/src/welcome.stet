// What a visitor sees.
import ../../src/shown { Mask }
import ./guide_screen { Promises }
import ./mask { MaskPicture }
import ./sign_in { SignInForm }

const examples: List<Mask> = [
  Mask { name: "Gray Heron", color: :gray, feature: :beak },
  Mask { name: "Amber Fox", color: :amber, feature: :pointed_ears },
  Mask { name: "Teal Ibex", color: :teal, feature: :horns },
  Mask { name: "Rose Hare", color: :rose, feature: :long_ears },
  Mask { name: "Violet Moth", color: :violet, feature: :feelers },
]

pub view Welcome() {
  <main class="welcome">
    <div class="stack">
      <ul class="parade">
        for mask in examples { <li><MaskPicture mask={mask}/>{mask.name}</li> }
      </ul>
      <h1>"A new mask each thread"</h1>
      <p class="lead">"The staff forum for things that are hard to say with your name on them."</p>
    </div>
    <SignInForm/>
    <Promises/>
  </main>
}
