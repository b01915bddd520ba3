<svg xmlns="http://www.w3.org/2000/svg" viewBox="0 0 32 32">
  <path d="M16 6 2 17v13h28V17z" fill="#c8322b"/>
  <path d="M16 6 8 17v13h5V17zM16 6l3 11v13h5V17z" fill="#fbf1d9"/>
  <path d="M16 7V1l7 2.5z" fill="#f2b93b"/>
</svg>
