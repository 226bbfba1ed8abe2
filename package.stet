stet 56 sha384:658c0ceddce032c2ec93ad0d6c2df790ca35b82e3f3ce2910de0543e517042ed50e513aa28f6096ac7d51be6bb79e9c1

// The sites that the page may load from or send to. It checks each address against this as it runs (stet doc NEEDS, Pages).
limits site
  may connect to self
  // This is one of the guards on storage, which site/src/app.stet explains. Don't add progress.stet.
  only site/src/page/answers, site/src/page/game, site/src/page/draft_store may use site/src/page/work.save
  // The browser may wipe a canvas at any time, so a view gets its pen from frames.stet, which repaints.
  only site/src/draw/, site/src/page/frames may use Canvas

ui site/
