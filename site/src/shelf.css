/* The sortable list is dressed as a crate, with each bottle's handle on the front board. */
ul.shelf {
  display: flex;
  flex-wrap: nowrap;
  justify-content: center;
  justify-self: center;
  gap: 0.375rem;
  max-width: 100%;
  margin: 0;
  padding: 0 0.75rem;
  border-radius: 0 0 6px 6px;
  background:
    linear-gradient(#d9a968, #c58f4e) bottom / 100% 1.625rem no-repeat,
    linear-gradient(#b57f42 0 0) left bottom / 0.4rem 62% no-repeat,
    linear-gradient(#b57f42 0 0) right bottom / 0.4rem 62% no-repeat;
}

.shelf :global(li.sortable-row) {
  display: flex;
  flex: 0 1 auto;
  flex-direction: column-reverse;
  gap: 0;
  width: 3.625rem;
  min-width: 0;
  padding: 0;
  border: 0;
  background: none;
  box-shadow: none;
}

.shelf :global(button.sortable-handle) {
  width: 100%;
  height: 1.625rem;
  min-height: 0;
  margin: 0;
  color: #5b3a17;
}
