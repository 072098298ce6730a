/* The note's height is steady, so that the buttons below don't move from under the pointer. */
aside {
  display: flex;
  align-items: center;
  gap: 0.7rem;
  min-height: 6rem;
  margin: -0.3rem -1rem 0.2rem;
  padding: 0.4rem 1rem;
  border-radius: 14px 14px 0 0;
  background: #fdeec2;
}

aside.urgent { background: #ffd5cc }
svg { flex: none; width: 3rem; border-radius: 50%; background: var(--sheet) }
p { margin: 0; font-size: 0.9rem; line-height: 1.35 }
