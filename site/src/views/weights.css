header { display: flex; flex-wrap: wrap; align-items: center; gap: 0.3rem 0.75rem }
header p { flex: 1 1 20rem; margin: 0; font-size: 0.8rem }

header label {
  display: flex;
  align-items: center;
  gap: 0.5rem;
  font-size: 0.8rem;
  font-weight: 400;
}

select {
  width: 11rem;
  min-height: 1.9rem;
  height: 1.9rem;
  padding-block: 0;
  font-size: 0.8rem;
  text-overflow: ellipsis;
}

.sliders {
  display: grid;
  grid-template-columns: repeat(4, minmax(0, 1fr));
  gap: 0.75rem 1.75rem;
  margin-top: 0.4rem;
}

.reading {
  display: flex;
  justify-content: space-between;
  font-weight: 600;
  font-variant-numeric: tabular-nums;
}

.tip {
  margin: 0.2rem 0 0;
  color: var(--muted-foreground);
  font-size: 0.8rem;
  line-height: 1.3;
  min-height: 2.6em;
  overflow-wrap: anywhere;
}

.tip button { font-size: inherit; font-weight: 600; text-decoration: underline }

/* The slider is see-through, and lies over the colored runs. They stop half a thumb from each end,
   as its center does. */
.track { position: relative; height: 1.6rem }
.reigns { position: absolute; inset: 0.5rem 9px; display: flex }
.reign { flex-basis: 0; background: var(--tint, var(--border)) }

.notch {
  position: absolute;
  inset-block: -4px;
  width: 2px;
  margin-left: -1px;
  background: var(--foreground);
}

input {
  position: absolute;
  inset: 0;
  width: 100%;
  height: 100%;
  min-height: 0;
  margin: 0;
  appearance: none;
  background: none;
  cursor: pointer;
}

input::-webkit-slider-runnable-track { height: 18px; background: none }
input::-moz-range-track { background: none }

input::-webkit-slider-thumb {
  appearance: none;
  box-sizing: border-box;
  width: 18px;
  height: 18px;
  margin: 0;
  border: 2px solid var(--foreground);
  border-radius: 50%;
  background: var(--card);
  box-shadow: none;
}

input::-moz-range-thumb {
  box-sizing: border-box;
  width: 18px;
  height: 18px;
  border: 2px solid var(--foreground);
  border-radius: 50%;
  background: var(--card);
  box-shadow: none;
}

@media (max-width: 56rem) {
  .sliders { grid-template-columns: repeat(2, minmax(0, 1fr)); column-gap: 1rem }
}
