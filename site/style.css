@import "stet/look";

@palette { color: #3b5bdb; gray: warm; buttons: ink }

:root {
  --paper: light-dark(#f7f4ee, #1b1a18);
  --sheet: light-dark(#ffffff, #252421);
  --rule: light-dark(#e4dfd5, #3a3834);
  --blue: light-dark(#3b5bdb, #91a7ff);
  --blue-wash: light-dark(#edf1ff, #272d48);
  --orange: light-dark(#c2410c, #ff9a62);
  --orange-wash: light-dark(#fff0e5, #3d281c);
  --green: light-dark(#1f7a3d, #7bd996);
  --green-wash: light-dark(#e6f5ea, #1d3324);
}

body { background: var(--paper) }

h2, legend {
  margin: 0;
  color: var(--muted-foreground);
  font-size: 0.72rem;
  font-weight: 650;
  letter-spacing: 0.07em;
  text-transform: uppercase;
}

/* A message or a tooltip can quote a label, which may be one long word. */
.toast, [role="tooltip"] { overflow-wrap: anywhere }

/* This hides the empty button that state/message.stet has to ask for, and its key's hint. */
.toast button:empty, .toast kbd { display: none }
