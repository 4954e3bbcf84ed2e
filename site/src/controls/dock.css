.dock {
  position: sticky;
  bottom: 0;
  display: grid;
  z-index: 1;
  gap: 8px;
  padding: 14px 0 8px;
  background: var(--night);
}

.bar { display: flex; align-items: center; gap: 12px; min-width: 0 }

.play {
  display: grid;
  flex: none;
  place-content: center;
  width: 52px;
  height: 52px;
  border: 2px solid var(--brass);
  border-radius: 50%;
  background: radial-gradient(circle at 35% 28%, #ffe6e8, var(--rose) 45%, #dc8496);
  color: var(--night);
  font-size: 20px;
}

.play:hover { filter: brightness(1.08) }
.pace { flex: none; margin: 0 0 0 auto; color: var(--quiet); font-size: 12px; line-height: 1.3; text-align: right }
.pace b { display: block; color: var(--ivory); font: 16px / 1.2 var(--font-heading) }
form { display: flex; flex: none; flex-direction: row; gap: 4px }
input { width: 6.5rem }
#dock-foot { display: none }

@media (max-width: 1100px) {
  .lower { flex-wrap: wrap; row-gap: 6px }
}

/* A phone only has room to keep the timeline, the two acts and the caption in sight. */
@media (max-width: 800px) {
  .dock { bottom: -50px }
  #dock-foot { display: block }
  .play { width: 44px; height: 44px }
  .pace, form { order: 2; height: 40px }
  .pace { margin: 0 auto 0 0; text-align: left }
}

/* This makes room for the stages' names. */
@media (width < 360px) {
  .play { align-self: start; margin-top: -11px }
}

@media (max-height: 500px) {
  .dock { position: static }
}
