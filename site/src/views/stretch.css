.choices { display: flex; flex-wrap: wrap; align-items: center; gap: 0.5rem 1.5rem }
label { display: flex; align-items: center; gap: 0.6rem; max-width: 100%; white-space: nowrap }
select { width: 16rem; min-width: 0; text-overflow: ellipsis }
input { width: 14rem; min-width: 0 }
.span { flex: none; width: 6.5rem }

.changeovers {
  display: grid;
  grid-template-columns: repeat(auto-fit, minmax(min(100%, 18rem), 1fr));
  gap: 0.9rem;
}
