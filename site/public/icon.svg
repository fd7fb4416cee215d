<svg xmlns="http://www.w3.org/2000/svg" viewBox="-16 -16 32 32">
  <g fill="#cdd98c" stroke="#66753a">
    <circle cy="-11.5" r="4"/>
    <circle cx="-9" cy="-5" r="3.5"/><circle cx="9" cy="-5" r="3.5"/>
    <circle cx="-9" cy="10" r="3.5"/><circle cx="9" cy="10" r="3.5"/>
  </g>
  <circle cy="2.5" r="11" fill="#3eb152" stroke="#1d5326" stroke-width="1.5"/>
  <path d="M0-3.5l5.2 3v6L0 8.5l-5.2-3v-6z" fill="#8fdc9b" stroke="#1d5326" stroke-width="1.5"/>
</svg>
