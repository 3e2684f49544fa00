.help { width: 36rem }

h2:focus { outline: none }
h2 + p { margin-top: 0.25rem }
ul { display: grid; gap: 0.7rem; margin: 1rem 0; padding: 0; list-style: none }
li { display: flex; align-items: center; gap: 1rem; margin: 0 }
.hurry { margin: 0 0 1rem }

/* Each picture is a layer between its two pegs. */
.picture {
  position: relative;
  display: grid;
  flex: none;
  place-items: center;
  width: 7.5rem;
  height: 3.2rem;
  border-radius: 0.5rem;
  background: #42291a;
}

.picture::before, .picture::after {
  content: "";
  position: absolute;
  border: 0.4rem solid transparent;
}

.picture::before { left: 0.4rem; border-left: 0.55rem solid white }
.picture::after { right: 0.4rem; border-right: 0.55rem solid white }

.picture span { height: 1.9rem; border: 3px solid var(--cream); border-radius: 1rem }
.picture .open { width: 4rem; background: #ee9d17 }
.picture .marked { width: 4rem; background: #e6d3a8 }
.picture:has(.marked) { background: #1667c9 }

.picture .sealed {
  width: 5.2rem;
  background: linear-gradient(90deg, #45190a, #ee9d17 40% 60%, #45190a);
}

.picture .tearing {
  width: 6.8rem;
  border-color: #e0231c;
  background: linear-gradient(90deg, #7b1c10, #e97218 45% 55%, #7b1c10);
}

@media (pointer: coarse) {
  .keys { display: none }
}
