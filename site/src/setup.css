.start {
  display: flex;
  flex-wrap: wrap;
  align-items: center;
  gap: 0.5rem 1rem;
  padding-block: 0.6rem;
}
.choices {
  display: flex;
  flex: auto;
  flex-wrap: wrap;
  gap: 0.4rem;
  max-width: 100%;
}

/* A list goes on to the next line sooner than cut a number short. */
select { flex: 1; width: auto; min-width: max-content }

.kits { --gap: 0.4rem; margin-bottom: 0.7rem }

.limits {
  container-type: inline-size;
  display: flex;
  flex-wrap: wrap;
  align-items: center;
  gap: 0.2rem 0.6rem;
  margin-top: 0.4rem;
  font-size: 0.9rem;
}

.limits > :first-child { width: 4.2rem }

@container (width < 380px) {
  .limits > :first-child { width: 100% }
}
