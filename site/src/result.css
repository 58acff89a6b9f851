.result { text-align: center }
.result h2 { font-size: 1.6rem }

ul {
  display: flex;
  flex-wrap: wrap;
  justify-content: center;
  gap: 0 1.25rem;
  margin: 0;
  padding: 0;
  list-style: none;
}

li { margin: 0; color: var(--ash) }
li span { display: inline-block; font-size: 1.25rem }
.won { color: var(--brass) }
.won span { animation: land 0.5s 0.2s backwards }
.won:nth-child(2) span { animation-delay: 0.5s }
.won:nth-child(3) span { animation-delay: 0.8s }

.finale {
  display: flex;
  flex-wrap: wrap;
  align-items: center;
  justify-content: center;
  gap: 0.5rem 1rem;
  margin: 0.4rem 0 0;
}

@keyframes land { from { opacity: 0; scale: 3; rotate: -70deg } }
