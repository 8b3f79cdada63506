import ../rules/keepers { Keeper }
import ../shapes/tints { hue_of }

table skin_of(keeper: Keeper) -> Literal {
  :nirmala       => "#c08a5c"
  :ife           => "#8a5838"
  :wilf or :wren => "#f3c9a4"
  else           => "#edc0a0"
}

table hair_of(keeper: Keeper) -> Literal {
  :edith           => "#8b7d73"
  :wilf or :wren   => "#b9582a"
  :arthur          => "#dad6cf"
  :dolly           => "#eec95c"
  :gareth          => "#5a3d27"
  :nirmala or :ife => "#241a18"
}

pub view Cameo(keeper: Keeper) {
  <svg class="cameo" viewBox="-50 -52 100 100" aria-hidden="true">
    <rect x="-50" y="-52" width="100" height="100" fill="hsl({hue_of(keeper)} 45% 86%)"/>
    <Bust keeper={keeper}/>
  </svg>
}

// The face is at the origin, and the shoulders end at y = 60.
pub view Bust(keeper: Keeper) {
  <path fill={hair_of(keeper)} d={hair_behind(keeper)}/>
  <path fill="hsl({hue_of(keeper)} 42% 42%)" d="M-40 60Q-40 27 -8 25H8Q40 27 40 60Z"/>
  <g fill={skin_of(keeper)}>
    <path d="M-7 12V26Q0 35 7 26V12Z"/>
    <ellipse rx="22" ry="4.5" cy="-1"/>
    <ellipse rx="18" ry="22" cy="-2" stroke="#0002"/>
  </g>
  <path fill={hair_of(keeper)} d={hair_in_front(keeper)}/>
  <g fill="none" stroke="#33221a" stroke-linecap="round">
    <path d="M-7 -3v1M7 -3v1" stroke-width="3.2"/>
    <path d="M0 0l-1.5 5h2.5M-5 10q5 4 10 0" stroke-width="1.2"/>
    <path d="M-11 6h0.1M11 6h0.1" stroke="#e0605044" stroke-width="8"/>
    <Trimmings keeper={keeper}/>
  </g>
}

table hair_behind(keeper: Keeper) -> Str {
  :edith   => "M0 -21a10 9 0 1 1 0.1 0Z"
  :dolly   => "M-19 18Q-32 20 -31 8Q-25 12 -25 -12C-27 -56 27 -56 25 -12Q25 12 31 8Q32 20 19 18Z"
  :nirmala => "M-22 30V-8C-22 -37 22 -37 22 -8V30Z"
  :ife     => "M0 12a29 27 0 1 1 0.1 0Z"
  :wren    => "M-25 19Q-28 -30 0 -30Q28 -30 25 19Z"
  else     => ""
}

table hair_in_front(keeper: Keeper) -> Str {
  :wilf                      => "M-19 -4Q-24 -27 -4 -28l3 -7l3 6l7 -4l-1 6Q23 -24 19 -4l-5 -11l-5 3l-4 -4l-6 4l-4 -4l-9 2Z"
  :arthur                    => "M-20 -3v-12h6ZM20 -3v-12h-6Z"
  :gareth or :dolly or :wren => "M-19 -3C-26 -36 26 -36 19 -3Q15 -10 10 -17Q0 -9 -15 -11Z"
  else                       => "M-20 -1C-26 -36 26 -36 20 -1Q14 -14 0 -19Q-14 -14 -20 -1Z"
}

view Trimmings(keeper: Keeper) {
  match keeper {
    :edith => {
      <path d="M-2 -2a5.5 5.5 0 1 0 0 0.1h4a5.5 5.5 0 1 0 0 -0.1"/>
      <path d="M-9 23l-6 6q7 9 15 2q8 7 15 -2l-6 -6l-9 7Z" fill="#fffaf0" stroke="none"/>
    }
    :wilf => <path d="M8 27l7 9l8 -1l4 12l-10 3l-4 -11l2 -3" fill="#ecd9a6" stroke-width="0.6"/>
    :arthur => {
      <path d="M-23 -13Q-26 -30 0 -30Q26 -30 23 -13Q0 -18 -23 -13Z" fill="#625a4b" stroke="none"/>
      <path d="M-10 11Q-6 3 0 6Q6 3 10 11Z" fill="#e8e4dd" stroke-width="0.4"/>
    }
    :dolly => {
      <path d="M-21 -19Q0 -36 21 -19M-20 7v0.1M20 7v0.1" stroke="#d23c6e" stroke-width="5"/>
      <path d="M-8 -3l-4 -2M8 -3l4 -2" stroke-width="1.4"/>
    }
    :nirmala => <path
      d="M0 -10v0.1M22 30Q8 48 -14 59M27 33Q14 50 -2 59"
      stroke="#a32633"
      stroke-width="3"
    />
    :gareth => {
      <path d="M-9 24L0 31L9 24L10 34L0 60L-10 34Z" fill="#fff" stroke="none"/>
      <path d="M-3 31h6l-2 5l3 14l-4 8l-4 -8l3 -14Z" fill="#b33" stroke="none"/>
    }
    :ife => <path
      d="M-20 3a4 4 0 1 0 0.1 0M20 3a4 4 0 1 0 0.1 0M-21 -17Q0 -34 21 -17"
      stroke="#f0c040"
      stroke-width="2.2"
    />
    :wren => <path d="M-16 28V48H16V28" stroke="#35577c" stroke-width="6" stroke-linecap="butt"/>
  }
}
