.start {
  display: flex;
  flex-wrap: wrap;
  align-items: center;
  gap: 0.5rem 1rem;
  padding-block: 0.6rem;
}
.choices {
  display: grid;
  flex: 1 0 20rem;
  grid-template-columns: 1.1fr 1fr 1.35fr;
  gap: 0.4rem;
  max-width: 100%;
}
select { width: 100%; min-width: 0 }

.kits { --gap: 0.4rem; margin-bottom: 0.7rem }

.limits {
  display: grid;
  grid-template-columns: 4.2rem 1fr auto 1fr;
  align-items: center;
  gap: 0.6rem;
  margin-top: 0.4rem;
  font-size: 0.9rem;
}
