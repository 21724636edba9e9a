// The stages, each of which is worked out from the one before it.
import ./rules/reading { read_list }
import ./session

// Each setting is taken out by itself, so that a change to one only repeats the stages after it.
live list = session.project.list

pub live reading = read_list(@list)
