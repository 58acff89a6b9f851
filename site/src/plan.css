.plan { padding: 0.5rem; border: 1px dashed #c3d0dc66; border-radius: 0.9rem }
.plan.blank { border-color: var(--seam) }

p {
  margin: 0 0 0.4rem;
  color: var(--graphite);
  font: italic 1.05rem / 1.3 var(--font-heading);
  text-align: center;
  text-wrap: balance;
}

.blank p { color: var(--ash) }
.buttons { display: flex; flex-wrap: wrap; justify-content: center; gap: 0.35rem }
