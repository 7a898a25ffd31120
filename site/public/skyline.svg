<svg xmlns="http://www.w3.org/2000/svg" viewBox="0 0 560 90">
  <defs>
    <path id="window" d="M0 11V5c0-3 2-3 3-5 1 2 3 2 3 5v6z" fill="#fdf0cf"/>
    <g id="three"><use href="#window"/><use href="#window" x="11"/><use href="#window" x="22"/></g>
  </defs>
  <!-- The Salute -->
  <path fill="#a9c7c2" d="M92 80V56h10V44a22 22 0 0 1 19-22v-7l3-6 3 6v7a22 22 0 0 1 19 22v12h8v-6a12 12 0 0 1 10-12l2-8 2 8a12 12 0 0 1 10 12v30z"/>
  <use href="#three" x="110" y="44"/>
  <!-- Houses, with their funnel chimneys -->
  <path fill="#e6c27f" d="M48 80V52l6-2v-5l-2-5h7l-2 5v4l15-5 24 8v28zM290 80V46l22-7 12 4v-5l-2-5h7l-2 5v6l7 2v34z"/>
  <path fill="#dba48e" d="M170 80V56l22-7 22 7v24z"/>
  <use href="#three" x="58" y="58"/><use href="#three" x="178" y="61"/><use href="#three" x="298" y="49"/><use href="#three" x="298" y="64"/>
  <!-- The Rialto -->
  <path fill="#c9bda6" d="M214 80V64l30-10v-5l8-5 8 5v5l30 10v16h-12q-26-24-52 0z"/>
  <use href="#window" x="249" y="51"/>
  <!-- The campanile and the Doge's Palace -->
  <path fill="#c9785d" d="M344 80V24h15v56z"/>
  <path fill="#e6c27f" d="M342 22h19v7h-19z"/>
  <path fill="#5f9e94" d="M344 22l7.5-22 7.5 22z"/>
  <path fill="#e3b5a3" d="M368 80V46l4-4 4 4 4-4 4 4 4-4 4 4 4-4 4 4 4-4 4 4 4-4 4 4 4-4 4 4 4-4 4 4 4-4 4 4v34z"/>
  <use href="#three" x="373.5" y="69"/><use href="#three" x="406.5" y="69"/>
  <use href="#window" x="379" y="51"/><use href="#window" x="401" y="51"/><use href="#window" x="423" y="51"/>
  <!-- A gondola on the water -->
  <g fill="#3d7d80"><path d="M462 68q8 8 32 8t30-11h4q-2 15-20 15h-28q-14-1-18-12zM475 75l1-14h4l1 15z"/><circle cx="478" cy="57" r="2.5"/></g>
  <path fill="none" stroke="#3d7d80" stroke-linecap="round" d="M485 60l-17 24"/>
  <path fill="none" stroke="#8dbdb8" stroke-width="1.5" stroke-linecap="round" d="M20 81h530M70 86h50m40 0h30m40 0h60m50 0h40m90 0h50"/>
</svg>
