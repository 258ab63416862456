input { width: 100%; height: 1.1rem; min-height: 0; margin: 0 0 0.2rem }

@media (pointer: coarse) {
  input { height: 2rem }
}
