@import "stet/look";

@palette { color: #4650c8; gray: warm }

:root {
  --font-size: 15px;
  --font-heading: "Iowan Old Style", Charter, Georgia, "Liberation Serif", serif;
  --radius: 10px;
  --background: light-dark(#fbf8f3, #171514);
}

h1 { font-size: 2.1rem; letter-spacing: -0.01em }
h2 { font-size: 1.4rem }

.signed-out { visibility: hidden }
