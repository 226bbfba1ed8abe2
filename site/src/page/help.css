dialog.help { width: min(38rem, 100vw - 1.5rem); max-width: none; line-height: 1.5 }
.help h2 + p { margin-top: 0 }
.help li + li { margin-top: 0.5rem }
.keys { display: grid; grid-template-columns: repeat(auto-fit, minmax(14rem, 1fr)); gap: 0 2rem }
.keys dl { margin: 0 }

@media (hover: none) {
  .keys { display: none }
}
