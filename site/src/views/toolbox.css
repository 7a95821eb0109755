.toolbox {
  display: flex;
  align-items: center;
  gap: 0.75rem;
  min-height: 2.6rem;
}

@media (max-width: 820px) {
  .toolbox { order: -1 }
}

.segmented { flex: none }

.hint {
  font-size: 0.8rem;
  line-height: 1.3;
}
