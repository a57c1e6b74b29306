.listening {
  display: flex;
  flex-wrap: wrap;
  align-items: center;
  justify-content: space-between;
  gap: 0.625rem 1rem;
  padding-block: 0.625rem;
}

.by-ear {
  display: grid;
  grid-template-columns: auto 1fr;
  align-items: center;
  gap: 0 0.625rem;
  line-height: 1.25;
}

.by-ear input { grid-row: span 2; margin: 0 }
.by-ear b { display: flex; align-items: center; gap: 0.25rem }
.by-ear small { grid-column: 2; margin: 0; font-size: 0.8125rem }
