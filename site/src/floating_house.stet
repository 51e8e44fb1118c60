// The parliament under its balloons. The tip of its rock is at the middle of the bottom edge.

pub view FloatingHouse() {
  <svg viewBox="0 0 120 160" aria-hidden="true">
    <path d="M22 66L27 102M60 52V66M98 66L93 102" stroke="#8a7350" fill="none"/>
    <g transform="translate(22 66) rotate(-8) scale(0.82)"><Balloon color="#2b8a66"/></g>
    <g transform="translate(98 66) rotate(8) scale(0.82)"><Balloon color="#e0a52e"/></g>
    <g transform="translate(60 52)"><Balloon color="#c8453b"/></g>
    <Rock/>
    <Hall/>
    <ClockTower/>
  </svg>
}

view Balloon(color: Literal) {
  <path d="M-3 0C-8 -10 -21 -16 -21 -30A21 21 0 0 1 21 -30C21 -16 8 -10 3 0Z" fill={color}/>
  <path d="M-1.5 0C-16 -26 -14 -48 0 -51C14 -48 16 -26 1.5 0Z" fill="#fdf3dc"/>
  <path d="M0 0C-6 -26 -6 -46 0 -51C6 -46 6 -26 0 0Z" fill={color}/>
}

view Rock() {
  <path d="M16 136L28 147L42 149L60 160L76 150L92 146L104 136Z" fill="#86664a"/>
  <path d="M66 136L60 160L76 150L92 146L104 136Z" fill="#6b4f39"/>
  <rect x="13" y="132" width="94" height="6" rx="3" fill="#4c9a5f"/>
}

view Hall() {
  <path d="M30 114L34 107H86L90 114Z" fill="#4b5d72"/>
  <rect x="28" y="114" width="64" height="19" fill="#ead29c"/>
  <path d="M22 133V110H32V133ZM88 133V110H98V133Z" fill="#d6b877"/>
  <path d="M21 110L27 99L33 110ZM87 110L93 99L99 110Z" fill="#4b5d72"/>
  for left in [25, 35, 44, 72, 81, 91] {
    <path d="M{left} 128v-7l2 -3l2 3v7Z" fill="#7a5c34"/>
  }
}

view ClockTower() {
  <rect x="52" y="94" width="16" height="39" fill="#d6b877"/>
  <rect x="50" y="80" width="20" height="19" fill="#ead29c"/>
  <path d="M49 80L60 63L71 80Z" fill="#4b5d72"/>
  <circle cx="60" cy="89.5" r="6.5" fill="#fffaf0" stroke="#7a5c34"/>
  <path d="M60 85V89.5L63 91.5" stroke="#3a2c1a" fill="none"/>
  <path d="M56 133v-9l4 -5l4 5v9ZM58.5 113v-9h3v9Z" fill="#7a5c34"/>
}

pub view Cloud(...svg) {
  <svg viewBox="0 0 100 36" aria-hidden="true" ...>
    <path d="M12 36a11 11 0 0 1 4 -22a18 18 0 0 1 34 -3a14 14 0 0 1 24 7a10 9 0 1 1 12 18Z"/>
  </svg>
}
