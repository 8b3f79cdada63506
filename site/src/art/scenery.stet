// The parts of the garden that no keeper changes. Their colors come from the season.
import ../rules/shelters { Shelter }

const stream = "M612 20C570 90 590 140 520 180S410 240 428 300S560 400 580 510"

// The children go on the grass, where the terrace, the stream and the lane cut across them.
pub view Ground(children: view()) {
  <rect class="lawn" width="800" height="500"/>
  <path class="long-grass" d="M612 20C585 70 585 110 565 140Q660 225 800 180V20ZM0 380H800V500H0Z"/>
  <g class="tufts">
    for i in 0..90 {
      <path
        transform="translate({i * 211 % 800} {50 + i * i * 37 % 450})"
        d="M-4 0l-2 -5M0 0v-7M4 0l2 -5"
      />
    }
  </g>
  children()
  <path fill="#a3977f" d="M340 30V140Q342 172 380 172H450Q550 150 556 30Z"/>
  <path class="terrace" d="M350 30V128Q352 158 385 158H450Q545 138 552 30Z"/>
  <path class="bank" d={stream}/>
  <path class="stream" d={stream}/>
  <path class="ripples" d={stream}/>
  <ellipse class="pond" cx="722" cy="272" rx="62" ry="36"/>
  <path fill="#5f9a52" d="M705 270l12 -3a13 7 0 1 0 0 6ZM745 284l9 -2a10 5 0 1 0 0 4Z"/>
  <path stroke="#5b7a3a" stroke-width="2" d="M768 255v-34M776 260l4 -30M760 248l-4 -26"/>
  <path
    stroke="#70492a"
    stroke-width="5"
    stroke-linecap="round"
    d="M768 228v-9M779 236l1 -8M757 228l-1 -8"
  />
  <rect class="lane" x="-5" y="350" width="810" height="36"/>
  <path
    stroke="#0000001c"
    stroke-width="3"
    stroke-dasharray="50 8 14 8"
    d="M0 361H800M-20 375H800"
  />
  <path stroke="#8e8574" stroke-width="7" stroke-linecap="round" d="M440 349h60M482 387h58"/>
}

pub view Landmarks() {
  <Wall/>
  <House/>
  <ellipse cx="105" cy="220" rx="40" ry="15" fill="#d8cdb6" stroke="#a3977f" stroke-width="2"/>
  <g transform="translate(318 222)" fill="#d8d1c0" stroke="#857c68" stroke-width="1.5">
    <path d="M-12 8l6 -7v-24h12v24l6 7Z"/>
    <ellipse cy="-25" rx="16" ry="6"/>
    <path d="M-6 -25l11 -12v12Z" fill="#a57f2c" stroke="none"/>
  </g>
  <path
    fill="#aaa69c"
    stroke="#7e7a70"
    stroke-width="1.5"
    d="M420 74l8 -17l22 -3l12 18ZM480 72l10 -19l22 3l12 22ZM372 66l6 -11h14l6 11Z"
  />
  for x in [50, 150, 640, 745] { <g transform="translate({x} {484 + x % 7})"><AppleTree/></g> }
}

view Wall() {
  <rect width="800" height="38" fill="#b8714f"/>
  <path stroke="#dcb08f" d="M0 10H800M0 19H800M0 28H800"/>
  <path
    stroke="#dcb08f"
    stroke-width="9"
    stroke-dasharray="1 23"
    d="M0 5H800M12 14H800M0 23H800M12 33H800"
  />
  <rect y="38" width="800" height="5" fill="#0002"/>
  <path fill="#35302b" d="M585 39a18 20 0 0 1 36 0Z"/>
}

view House() {
  <rect y="84" width="214" height="6" fill="#0002"/>
  <rect x="-2" width="212" height="84" fill="#f3e6c8" stroke="#a3906a" stroke-width="1.5"/>
  <path fill="#7b5648" d="M0 0H214L224 16H0Z"/>
  <path fill="#3f6b7a" d="M158 84V42a16 14 0 0 1 32 0V84Z"/>
  <circle cx="184" cy="60" r="2" fill="#e9bd62"/>
  for x in [24, 92] {
    <path class="window" transform="translate({x} 30)" d="M0 0h40v32h-40ZM20 0v32M0 16h40"/>
  }
}

view AppleTree() {
  <ellipse rx="34" ry="7" fill="#0002"/>
  <path
    fill="none"
    stroke="#6b4a30"
    stroke-width="7"
    stroke-linecap="round"
    d="M0 0V-62M0 -24L-20 -50M0 -32L20 -56"
  />
  <path
    class="crown"
    d="M-28 -28a19 19 0 0 1 -8 -34a22 22 0 0 1 34 -18a23 23 0 0 1 38 18a19 19 0 0 1 -8 34Q0 -20 -28 -28Z"
  />
  <path class="fruit" d="M-26 -44h0.1M-12 -66h0.1M4 -42h0.1M18 -68h0.1M28 -46h0.1"/>
}

// Its door is at the origin.
pub view ShelterPicture(shelter: Shelter) {
  <g stroke="#4d3622" stroke-width="1.5" stroke-linejoin="round">
    match shelter {
      :leaves => {
        <path
          fill="#b9772f"
          d="M-34 0q-2 -12 8 -14q2 -12 13 -12q10 -12 22 -2q12 0 15 12q12 2 10 16Z"
        />
        <path
          fill="#e3a844"
          stroke="none"
          d="M-22 -6q2 -9 11 -7q-2 8 -11 7M-6 -18q6 -8 13 -3q-5 7 -13 3M10 -12q9 -3 12 6q-8 2 -12 -6"
        />
      }
      :shed => {
        <path fill="#7f9c8a" d="M-32 0V-42L0 -62L32 -42V0Z"/>
        <path fill="none" stroke-width="6" stroke-linecap="round" d="M-37 -40L0 -63L37 -40"/>
        <path fill="#5c7767" d="M-12 0V-36H12V0M-22 0V-46M22 0V-46M7 -18h1"/>
      }
      :cellar => {
        <path fill="#aaa69c" d="M-36 0C-36 -58 36 -58 36 0Z"/>
        <path fill="#8a5a34" d="M-18 0C-20 -42 20 -42 18 0ZM0 0V-31M-5 -14h1M4 -14h1"/>
      }
    }
  </g>
}
