// The fields that several forms have.
import ../../share/house_rules { Ground }

// An input and its label. If what's typed is refused, Stet puts the reason after the label, inside
// the div.
pub view Field(label: Str, ...input) {<div><label>{label} <input .../></label></div>}

// Like `Field`, for text of several lines.
pub view LongField(label: Str, ...textarea) {
  <div><label>{label} <textarea ...></textarea></label></div>
}

pub view GroundPicker() {
  <fieldset class="grounds">
    <legend>"Which house rule does it break?"</legend>
    for ground in Ground.all {
      <label class="choice">
        <input type="radio" name="ground" value={ground.name} aria-label={ground.label} required/>
        <span>{ground.label} <small>{ground.rule}</small></span>
      </label>
    }
  </fieldset>
}
