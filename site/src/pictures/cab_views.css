.over-cab { display: block; width: 100%; height: 100%; background: #bcd8ee }

.hand {
  position: absolute;
  top: 50%;
  margin: 0;
  padding: 0.2rem 0.6rem;
  border-radius: var(--radius);
  background: rgb(14 17 21 / 0.7);
  font-size: 0.8rem;
}
.hand.left { left: 0.75rem }
.hand.right { right: 0.75rem }
