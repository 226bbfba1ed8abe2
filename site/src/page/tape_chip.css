.tape-chip { display: grid; flex: none; place-items: center; width: 1.4rem; height: 1.4rem; border-radius: 50%; color: white; font-size: 0.75rem; font-weight: 700 }

@media (forced-colors: active) {
  .tape-chip { forced-color-adjust: none }
}
