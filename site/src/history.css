.history { margin-top: auto; outline: none }
.heading { display: flex; align-items: center; justify-content: space-between; min-height: 2.75rem }
p { font-size: 0.95rem }
.for-keyboards { margin-top: 0.4rem; font-size: 0.8rem }
ol { padding: 0; list-style: none }

li {
  display: flex;
  align-items: center;
  justify-content: space-between;
  gap: 0.75rem;
  margin: 0;
  padding-block: 0.4rem;
  border-top: 1px solid var(--border);
}

.repaired span:last-child { white-space: nowrap }

li button {
  flex: none;
  flex-direction: column;
  gap: 0;
  width: 7rem;
  height: 2.75rem;
  padding: 0;
  border-color: var(--amber-off);
  font-size: 0.9rem;
  line-height: 1.2;
}

small { font-size: 0.75rem; font-weight: 400; color: var(--amber-soft) }
