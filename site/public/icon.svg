<svg xmlns="http://www.w3.org/2000/svg" viewBox="0 0 100 100">
  <polygon points="50,3 99,39 80,97 20,97 1,39" fill="#ffb627"/>
  <circle cx="50" cy="55" r="22" fill="#2c4a86"/>
</svg>
