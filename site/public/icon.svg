<svg xmlns="http://www.w3.org/2000/svg" viewBox="0 0 100 100">
  <circle cx="50" cy="50" r="50" fill="#2f6f7a"/>
  <path d="M88 50C78 30 50 28 30 46L12 34L18 50L12 66L30 54C50 72 78 70 88 50Z" fill="#fdf8ef"/>
  <circle cx="62" cy="49" r="10" fill="#dc3d22"/>
</svg>
