.person { display: grid; padding-block: 0.25rem; font-weight: 500 }
.person small { font-weight: 400 }
