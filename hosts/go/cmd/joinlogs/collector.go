package main

import (
	"bufio"
	"context"
	"encoding/json"
	"time"

	"joiner"
)

const (
	pollInterval = 50 * time.Millisecond
	chunkSize    = 64 << 10
)

type printedEvent struct {
	Source    string        `json:"source"`
	Stream    string        `json:"stream,omitempty"`
	Stamp     string        `json:"stamp,omitempty"`
	ID        int64         `json:"id"`
	Piece     int64         `json:"piece"`
	Ending    joiner.Ending `json:"ending"`
	Continues int64         `json:"continues,omitempty"`
	Text      string        `json:"text"`
}

// A collector gives the bytes of its inputs to a joiner, and prints the events that come back.
type collector struct {
	config
	joiner *joiner.Joiner
	output *bufio.Writer
}

func (c collector) collect(ctx context.Context, inputs []*input) error {
	for _, in := range inputs {
		if err := c.openSource(in); err != nil {
			return err
		}
	}
	if c.follow {
		return c.followInputs(ctx, inputs)
	}
	return c.readInputs(ctx, inputs)
}

// openSource comes before an input's first bytes, and again after a close, which forgets the wrapping.
func (c collector) openSource(in *input) error {
	if c.wrapping == "" {
		return nil
	}
	return c.joiner.SetWrapping(in.path, c.wrapping)
}

// print takes the results of a call to the joiner.
func (c collector) print(events []joiner.Event, err error) error {
	if err != nil {
		return err
	}
	encoder := json.NewEncoder(c.output)
	encoder.SetEscapeHTML(false)
	for _, e := range events {
		if err := encoder.Encode(printedEvent{e.Source, e.Stream, e.Stamp, e.ID, e.Piece, e.Ending, e.Continues, string(e.Bytes)}); err != nil {
			return err
		}
	}
	return c.output.Flush()
}
