<svg xmlns="http://www.w3.org/2000/svg" viewBox="0 0 32 32">
  <rect x="13" width="6" height="5" rx="1" fill="#c9a24d"/>
  <circle cx="16" cy="18" r="14" fill="#2f66d0"/>
  <path d="M16 7l2.6 7.4 7.9.2-6.3 4.8 2.3 7.5L16 22.4l-6.5 4.5 2.3-7.5-6.3-4.8 7.9-.2z" fill="#f2c14e"/>
</svg>
