// The guests, in the order that they arrive. Each is drawn in a box 100 units wide, round the
// origin.
pub table Guest | label: Str | skin: Literal | hair: Literal | shirt: Literal {
  ada           | "Ada"      | "#f6cfae"     | "#c4552b"     | "#3f8f9b"
  bo            | "Bo"       | "#9a6340"     | "#2b1b17"     | "#e9b23c"
  cleo          | "Cleo"     | "#e5b184"     | "#33232b"     | "#dd6680"
  dev           | "Dev"      | "#c58a5a"     | "#241c1c"     | "#5d9e5f"
  edie          | "Edie"     | "#f8d9c4"     | "#c9c5cc"     | "#8a73c9"
  finn          | "Finn"     | "#f3c39c"     | "#e0ae3f"     | "#4f7fcb"
}

pub view Portrait(guest: Guest, is_happy: Bool) {
  <g class="portrait" class.happy={is_happy}>
    <path d="M-34 58C-38 18 38 18 34 58Z" fill={guest.shirt}/>
    <g class="head">
      <path d={hair_behind(guest)} fill={guest.hair}/>
      <circle r="27" fill={guest.skin}/>
      <path d={fringe(guest)} fill={guest.hair}/>
      <circle class="cheek" cx="-16" cy="10" r="5"/>
      <circle class="cheek" cx="16" cy="10" r="5"/>
      if is_happy {
        <path class="line" d="M-14 3Q-10-3-6 3M6 3Q10-3 14 3"/>
        <path class="mouth" d="M-8 11H8Q7 20 0 20Q-7 20-8 11Z"/>
      } else {
        <circle class="eye" cx="-10" cy="2" r="3"/>
        <circle class="eye" cx="10" cy="2" r="3"/>
        <path class="line" d="M-4 14Q0 16 4 14"/>
      }
    </g>
  </g>
}

table hair_behind(guest: Guest) -> Str {
  :ada          => "M-22-8a12 14 0 1 0 0 .1ZM22-8a12 14 0 1 1 0 .1Z"
  :bo           => "M-26 8a13 13 0 0 1-7-20a14 14 0 0 1 13-19a14 14 0 0 1 20-7a14 14 0 0 1 20 7a14 14 0 0 1 13 19a13 13 0 0 1-7 20Z"
  :cleo         => "M-32 26V-2a32 32 0 0 1 64 0V26Z"
  :edie         => "M0-22a13 12 0 1 1 .1 0Z"
  :dev or :finn => ""
}

table fringe(guest: Guest) -> Str {
  :ada or :edie => "M-28 2A28 29 0 1 1 28 2Q10-4 0-18Q-10-4-28 2Z"
  :bo           => "M-27-6A28 28 0 0 1 27-6Q0-24-27-6Z"
  :cleo         => "M-28-7A29 29 0 0 1 28-7Z"
  :dev          => "M-28 2Q-34-26-10-31Q14-42 24-24Q32-16 28 2Q24-12 16-16Q-4-8-20-15Q-26-8-28 2Z"
  :finn         => "M-28 0Q-32-20-20-26L-20-36L-9-30L-2-40L6-30L17-36L19-25Q32-18 28 0Q22-16 0-15Q-22-16-28 0Z"
}
