/* The bar along the top, and the line of advice below it. */

.masthead {
  display: flex;
  flex-wrap: wrap;
  align-items: center;
  gap: 0 1rem;
  padding: 0.25rem 1rem;
  background: var(--night);
  color: var(--paper);
}

.masthead h1 { margin: 0; font-size: 1.4rem; color: inherit; white-space: nowrap }
.masthead nav { display: flex; gap: 0.1rem; margin-left: auto }
.masthead nav button { color: inherit }
.masthead nav button:hover { background: #ffffff22 }

.score { display: flex; flex: 1; align-items: center; justify-content: center; gap: 1.5rem; margin: 0; white-space: nowrap }
.keys { display: flex; gap: 0.2rem; color: var(--brass); font-size: 1.25rem }
.keys > span { display: flex }
.keys .spent { color: #566078 }

.advice { max-width: none; margin: 0; padding: 0.35rem 1rem; background: #2c3a55; color: #e6e2d6; text-align: center }
.advice b { color: #ffd777 }
.notice { display: block; margin: -0.35rem -1rem 0.35rem; padding: 0.2rem 1rem; background: #fbdccf; color: #8d2a17 }
