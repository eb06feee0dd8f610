.page { max-width: 78rem; margin: 0 auto; padding: 0 1.5rem 2rem }

/* The walnut case, with a line of brass inlay. */
.case {
  display: grid;
  grid-template:
    "tray track" auto
    "strip roll" auto
    "controls controls" auto / minmax(17rem, 3fr) minmax(0, 8fr);
  column-gap: 1.5rem;
  padding: 1.25rem 1.5rem;
  border-radius: 18px;
  outline: 1px solid #e0b25c66;
  outline-offset: -8px;
  background:
    repeating-linear-gradient(178.5deg, #0000 0 5px, #00000014 6px 7px, #0000 9px 17px, #ffffff06 18px 21px),
    linear-gradient(160deg, #4a2c1b, #301b10 60%, #3a2214);
  box-shadow: inset 0 1px 0 #ffffff26, 0 24px 50px #0009;
}

/* On a narrow screen the path stays right above the duet, and the strip goes below them. */
@media (max-width: 52rem) {
  .page { padding: 0 0.4rem 1rem }

  .case {
    grid-template: "tray" "track" "roll" "strip" "controls" / minmax(0, 1fr);
    padding: 0.7rem 0.7rem 0.3rem;
    border-radius: 12px;
    outline-offset: -4px;
  }
}
