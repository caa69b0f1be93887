// The picture that goes with an alias: a mask in its color, with its animal's ears, beak or horns.
import ../../share/aliases { Feature }
import ../../src/shown { Mask }

pub view MaskPicture(mask: Mask) {
  <svg class="mask" viewBox="0 0 48 48" aria-hidden="true" fill={mask.color.fill}>
    <circle cx="24" cy="24" r="24" opacity="0.18"/>
    <g transform={if mask.feature is :beak | :fins { "translate(0 -2)" } else { "translate(0 3)" }}>
      <path d={left_half(mask.feature)} opacity="0.7"/>
      <path d={left_half(mask.feature)} opacity="0.7" transform="matrix(-1 0 0 1 48 0)"/>
      <path d="{face} {eyes}" fill-rule="evenodd"/>
    </g>
  </svg>
}

// Stands for the alias that someone will get once they've posted.
pub view UnknownMask() {
  <svg class="mask muted" viewBox="0 0 48 48" aria-hidden="true" fill="none" stroke="currentColor">
    <circle cx="24" cy="24" r="23" stroke-dasharray="3 3"/>
    <path d="{face} {eyes}" opacity="0.7"/>
  </svg>
}

const face = "M7 20Q15 14 24 19Q33 14 41 20Q41 33 31 33Q28 33 24 29Q20 33 17 33Q7 33 7 20Z"
const eyes = "M12 23Q17 20 20.5 25.5Q15 28.5 12 23ZM36 23Q31 20 27.5 25.5Q33 28.5 36 23Z"

table left_half(feature: Feature) -> Str {
  :beak         => "M24 29L19 31L24 44ZM24 19Q19 13 24 6ZM21 18Q14 15 15 9Q20 11 21 18Z"
  :pointed_ears => "M8 21L11 5L21 18Z"
  :round_ears   => "M10 20A6 6 0 1 1 19 18Z"
  :long_ears    => "M14 19Q8 6 15 1Q22 7 20 19Z"
  :horns        => "M15 19Q4 12 13 3Q12 12 21 18Z"
  :fins         => "M9 22L2 21L4 27L3 33L11 30ZM24 19L19 18Q21 11 24 9Z"
  :feelers      => "M21 19Q20 11 15 9A3 3 0 1 1 16.5 7.5Q22 10 23 19Z"
}
