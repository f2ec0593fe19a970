<svg xmlns="http://www.w3.org/2000/svg" viewBox="0 0 32 32">
  <circle cx="16" cy="16" r="15" fill="#fffdf6" stroke="#2b4f9c" stroke-width="2"/>
  <circle cx="16" cy="16" r="9" fill="none" stroke="#f0b93a" stroke-width="4"/>
  <circle cx="16" cy="16" r="6" fill="#7d3d1e"/>
  <circle cx="15" cy="15" r="2.5" fill="#cf3620"/>
</svg>
