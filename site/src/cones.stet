// A test cone, drawn and named.
import ../../src/kiln_log { Cone, Side }

pub table cone_name(cone: Cone) -> Str {
  :standing => "Standing"
  :leaning  => "Leaning"
  :bent     => "Bent"
}

pub table side_name(side: Side) -> Str {
  :left  => "Left"
  :right => "Right"
}

table outline(cone: Cone?) -> Literal {
  some(:leaning) => "M9 28Q11 12 25 6Q17 16 18 28Z"
  some(:bent)    => "M6 28C6 9 27 7 28 27C23 16 15 17 15 28Z"
  _              => "M11 28L17 3L20 28Z"
}

// A cone that nobody has looked at is only an outline.
pub view ConePicture(cone: Cone?) {
  <svg class="cone cone-{cone?.name else "unseen"}" viewBox="0 0 32 32" aria-hidden="true">
    <path d={outline(cone)}/>
    <rect x="3" y="28" width="26" height="3" rx="1.5"/>
  </svg>
}
