.bag {
  display: grid;
  grid-template-columns: repeat(auto-fill, minmax(8rem, 1fr));
  gap: 0 0.4rem;
  margin-top: 0.8rem;
}

.bag legend, .bag label { font-size: 0.9rem; font-weight: 400 }
.bag label { align-items: center; min-height: 2.1rem; white-space: nowrap }

.filter-buttons { --gap: 0.4rem; min-height: 42px; padding-block: 0.2rem 0.4rem }
