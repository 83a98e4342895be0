<svg xmlns="http://www.w3.org/2000/svg" viewBox="0 0 32 32">
  <ellipse cx="16" cy="15" rx="14" ry="12" fill="#ff5a3c"/>
  <path d="M10 1h12v4H10zM10 25h12v3h-4v4h-4v-4h-4z" fill="#ffc247"/>
  <path d="M18 7l-7 9h4l-1 7 7-9h-4z" fill="#fff4dc"/>
</svg>
